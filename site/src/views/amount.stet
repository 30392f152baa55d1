import page
import ../rules/sheet { Figure }
import ../unfolding

// A figure that unfolds into its working. It's `bare` where something else gives its unit.
pub view Amount(figure: Figure, bare: Bool = false) {
  var id = page.uuid()
  live is_open = unfolding.opener == "amount-{@id}" and unfolding.trail.first() == figure

  <button
    type="button"
    class="plain amount"
    id="amount-{@id}"
    aria-expanded={@is_open}
    on.click={if @is_open { unfolding.close() } else { unfolding.open(figure, "amount-{@id}") }}
  >
    if bare { {figure.digits()} } else { {figure.text()} }
  </button>
}
