import ../rules/standing { Standing }
import ../words

// How much of an allowance a span takes.
pub view Meter(standing: Standing) {
  live whole = F64(max(standing.surface.allowance.limit(), standing.span.light))
  live tip =
    "{words.light(standing.received)} received and {words.light(standing.planned())} planned"

  <span
    class="meter"
    class.over={standing.is_over()}
    data-tip="{@tip}, of {words.allowed(standing.surface.allowance)}"
  >
    <span class="track">
      <span class="received" style.width="{F64(standing.received) * 100.0 / @whole}%"></span>
      <span class="planned" style.width="{F64(standing.planned()) * 100.0 / @whole}%"></span>
    </span>
    <span class="percent">"{standing.percent().with_commas()}%"</span>
  </span>
}
