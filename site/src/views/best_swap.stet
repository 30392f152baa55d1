import icons { Icon }
import widgets/toasts
import ../desk
import ../rules/swaps { Search }

// A long morning has nearly 200 swaps to try, so the page gets a turn after each boat's share.
action make_best_swap() {
  skip if running

  planned = copy desk.planned
  var search = Search(planned)
  while not search.is_over() {
    search.advance()
    await sleep(1ms)
    if desk.planned != planned { return }
  }

  if search.best() is some(better) {
    desk.reorder(better.boats)
  } else {
    toasts.show("No single swap does better than this order.")
  }
}

pub view BestSwap() {
  <button
    class="best-swap"
    disabled={desk.planned.boats.size < 2}
    aria-busy={make_best_swap.running}
    on.click={make_best_swap()}
  >
    <Icon name={icons.arrow_up_down}/>
    "Try the best swap"
  </button>
}
