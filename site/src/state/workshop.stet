// The village that's open, and its plan. Every change is saved at once, and can be undone.
import json { Json }
import storage
import extra/undo
import widgets/toasts
import ../rules/plan { Plan }
import ../rules/salvage { Salvage, salvage }
import ../rules/sites { Village }
import ../rules/works { Works }

data Saved { plans: Map<Village, Plan> = Map() }
Saved is Json

live saved = storage.slot("waterworks", Saved {}, on.outside_change: forget_overtaken())

// This is the same save, for when it can't be read whole. It's never written.
live saved_text =
  storage.slot("waterworks", Text(), from_text: as_written, on.outside_change: forget_overtaken())

fn as_written(text: Str) -> Text? { Text(text) }

live salvaged = if @saved.is_unreadable { salvage(@saved_text.value) } else { Salvage {} }

// If the save is damaged while the page is open, the slot still has the last one that it read.
live plans = @salvaged.laid_over(@saved.value.plans)

task announce_damage {
  restart on @salvaged.notices()

  for notice in @salvaged.notices() { toasts.show(notice, kind: :error, duration: 0s) }
}

// This tab's steps in one village, and the plan that they led to.
data Trail { history: undo.History<Plan>, plan: Plan }

var trails = Map<Village, Trail>()

// The page opens where it was left, but doesn't follow another tab to a different village.
live last_opened = storage.slot("village", Village.caleta)
pub var village: Village = @last_opened.value

// The plan as it looks in the middle of a drag, which is neither saved nor a step to undo. `from`
// is what was saved when the drag began.
data Draft { from: Plan, plan: Plan }

var draft: Draft? = none

pub live site = @village.site()
live saved_plan: Plan = @plans.get(@village) else Plan {}
pub live plan: Plan = @draft?.plan else @saved_plan
pub live works = Works(@site, @plan)

// Clearing the plan doesn't ask first, so no step is ever forgotten for its age.
live history = @trails.get(@village)?.history else undo.History<Plan>.new(max_steps: Size.largest())
pub live can_undo = @history.can_undo()
pub live can_redo = @history.can_redo()

// Undo would erase what another tab has done, so a village that it has changed loses its steps.
fn forget_overtaken() {
  latest = copy @plans
  @trails.retain((changed, trail) => latest.get(changed) == trail.plan)
}

pub fn open(chosen: Village) {
  if chosen == @village { return }
  @village = chosen
  @last_opened.set(chosen)
  @draft = none
}

// Makes a change as one step. If it fails, the plan stays as it was.
pub fn change<R, E>(make_change: fn(edit Plan) -> R fails E) -> R fails E {
  var changed = copy @plan
  answer = make_change(edit changed)
  set_draft(changed)
  keep_draft()
  answer
}

pub fn sketch<E>(make_change: fn(edit Plan) fails E) fails E {
  var changed = copy @plan
  make_change(edit changed)
  set_draft(changed)
}

fn set_draft(changed: Plan) {
  @draft = Draft { from: @draft?.from else @saved_plan, plan: changed }
}

// If another tab has changed the plan meanwhile, it's the drag that gives way.
pub fn keep_draft() {
  Draft { from, plan: changed } = @draft.take() else return
  if from != @saved_plan or changed == @saved_plan { return }
  var trail = Trail { history: @history, plan: changed }
  trail.history.record(@saved_plan)
  save(trail)
}

pub fn drop_draft() { @draft = none }

pub fn undo_step() {
  var trail = Trail { history: @history, plan: @saved_plan }
  if trail.history.undo(edit trail.plan) { save(trail) }
}

pub fn redo_step() {
  var trail = Trail { history: @history, plan: @saved_plan }
  if trail.history.redo(edit trail.plan) { save(trail) }
}

// Before it writes over a damaged save, the slot copies that to "waterworks.unread".
fn save(trail: Trail) {
  (key, is_damaged, kept) = (@village, @saved.is_unreadable, copy @plans)
  @saved.change(it => {
    if is_damaged { it.plans = copy kept }
    it.plans[key] = copy trail.plan
  })

  @trails[key] = trail
}
