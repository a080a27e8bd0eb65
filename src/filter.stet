// Chooses which of the stored sites a command looks at.
import cli
import ./geometry { Area, Point, Value }
import ./site { Site }

pub data Filter {
  kinds: List<Text> = [],  // only sites of this kind, or of any of several
  min_value: Value?,       // only sites worth at least this
  max_value: Value?,       // only sites worth at most this
  within: Window?,         // only sites in this area
} where (min_value else 0) <= (max_value else Int.max_value()), "--min-value is above --max-value"

pub Filter is cli.Cli {
  kinds as "--kind KIND", within as "--within LEFT,BOTTOM,RIGHT,TOP"
}

// A site has to pass every filter, and their limits are inclusive.
pub spec fn Filter.is_passed_by(self, site: Site) -> Bool {
  (@kinds.size == 0 or any kind in @kinds { kind == site.kind })
    and (@min_value else 0) <= site.value <= (@max_value else Int.max_value())
    and if @within?.area is some(area) {
      area.left <= site.x <= area.right and area.bottom <= site.y <= area.top
    }
}

pub spec fn points_passing(filter: Filter, sites: [Site]) -> [Point] {
  sites
    .filter(site => filter.is_passed_by(site))
    .map(site => Point { x: site.x, y: site.y, value: site.value })
}

pub fn Filter.admits(self, site: Site) -> Bool {
  claim result == @is_passed_by(site)

  if not @kinds.is_empty() and not @kinds.has(site.kind) { return false }
  if @min_value is some(least) and site.value < least { return false }
  if @max_value is some(most) and site.value > most { return false }
  if @within is some(window) and not window.area.has(site.x, site.y) { return false }
  true
}

pub type Window { area: Area }

pub Window is Shown, FromText {
  misfit = "must be four whole numbers, with LEFT <= RIGHT and BOTTOM <= TOP"

  fn text(self) -> Text { "{@area.left},{@area.bottom},{@area.right},{@area.top}" }

  fn read(text: Str) -> Window? {
    [some(left), some(bottom), some(right), some(top)] =
      text.split(',').map(part => part.to_int()) else return none
    if left > right or bottom > top { return none }
    Window { area: Area { left, bottom, right, top } }
  }
}
