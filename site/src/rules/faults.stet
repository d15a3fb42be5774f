// What's wrong with a pipe and how to mend it, in the words of the report, the map and the
// inspector.
import ./hydraulics { Flow }
import ./plan { Pipe }

// A pipe that's merely too narrow for its water has no fault of its own.
pub fn has_fault(flow: Flow) -> Bool { flow.blockage is not none or flow.lost_to_air > 0 }

pub fn fault_of(flow: Flow) -> Text {
  limit = "carries only {flow.capacity.with_commas()} L"
  match flow.blockage {
    some(:ground_too_high) => "crosses ground that's higher than its start"
    some(:too_flat) => "has too little fall"
    some(:air_lock) => "is locked by air"
    none => if flow.lost_to_air > 0 { "is choked by air, and {limit}" } else { limit }
  }
}

pub fn remedy_for(pipe: Pipe, flow: Flow) -> Text {
  match flow.blockage {
    some(:ground_too_high) if pipe.joins_two_taps() =>
      "Bend it round the high ground, or give each tap its own pipe from a tank."
    some(:ground_too_high) => "Bend it round the high ground, or start it higher."
    some(:too_flat) if pipe.joins_two_taps() =>
      "Taps can't be moved, so give each tap its own pipe from a tank."
    some(:too_flat) => "Raise its upper end, or lower the other."
    _ if flow.lost_to_air > 0 => "Fit air valves, or bend it round the humps."
    else => "Widen it, give it more fall, or lay a second route."
  }
}
