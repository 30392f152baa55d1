import ./fixtures { likely_plan, shuffled, wild_plan }
import ./plain { PlainMorning, numbers_of }

test "each order's figures are its own, whichever it's compared with" (seed: u32) {
  earlier = each(likely_plan(seed), wild_plan(seed))
  planned = shuffled(earlier, seed)
  reckoning = Forecast(planned, earlier: earlier)
  compared = reckoning.compared else panic("there's an old order")
  for feed in Feed.all {
    expect numbers_of(reckoning.now.fed(feed)) == PlainMorning(planned, feed)
    expect numbers_of(compared.before.fed(feed)) == PlainMorning(earlier, feed)
  }
}
