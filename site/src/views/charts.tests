import test_tabs { BrowserTab, css }

// The minutes at which a bar begins and ends, as measured on a timeline from 07:00 to 21:00.
pub fn drawn_span(tab: BrowserTab, selector: Str) -> List<F64> {
  (track, bar) = (tab.bounding_box(css(".hours")), tab.bounding_box(css(selector)))
  [bar.x, bar.x + bar.width].map(x => (420.0 + (x - track.x) / track.width * 840.0).round())
}
