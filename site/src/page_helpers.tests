// Steps and questions that several of the page's tests share.
import test_tabs { BrowserTab, css }

pub fn step(tab: BrowserTab, times: Int) {
  for _ in 0..times { tab.click("Next trial") }
}

pub fn route(tab: BrowserTab) -> List<Text> { tab.texts(css(".on-route .who")) }

pub fn unplaced(tab: BrowserTab) -> List<Text> { tab.texts(css(".off-route .who")) }
