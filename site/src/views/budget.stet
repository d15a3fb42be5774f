import ../state/workshop
import ./units { dollars }

pub view Budget() {
  live price = workshop.works.price()
  live budget = workshop.site.budget

  <section class="sheet budget" class.over={@price > @budget} aria-label="Budget">
    <p class="spent">
      <span><strong>{dollars(@price)}</strong>" of {dollars(@budget)}"</span>
      <span class="left">
        if @price > @budget {
          "{dollars(@price - @budget)} over"
        } else {
          "{dollars(@budget - @price)} left"
        }
      </span>
    </p>
    <div class="gauge"><div style.width="{min(@price * 100 / @budget, 100)}%"></div></div>
  </section>
}
