// The keeper's plan, and what follows from it.
import ./rules/forecast { Forecast }
import ./rules/morning { Feed }
import ./rules/sample { sample_plan }
import ./unfolding

pub var plan = sample_plan
pub var feed = Feed.unaided

pub live reckoning = Forecast(@plan)
pub live shown = @reckoning.now.fed(@feed)

pub fn choose_feed(chosen: Feed) {
  @feed = chosen
  unfolding.forget()
}
