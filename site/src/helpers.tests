import test_tabs { BrowserTab }

// This is enough to tip the first beast onto four legs.
pub fn stretch_the_neck(tab: BrowserTab) {
  tab.type("Neck bones", "14")
  tab.type("Length of each neck bone", "40")
}
