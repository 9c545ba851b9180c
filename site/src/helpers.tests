import test_tabs { BrowserTab, css }

pub fn gauges(tab: BrowserTab) -> List<Text> { tab.texts(css(".gauge strong")) }
