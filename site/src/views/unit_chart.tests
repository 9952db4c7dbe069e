import test_tabs { css, open_tab }
import ../rules/tombs { tomb }
import ./helpers { save_from_another_tab }

with test_tabs

test "each chamber's dot lies on its own side of the estimate" {
  tab = open_tab("/")
  survey = tomb("A=10x10 B=20x20 C=30x30 A-B B-C", "S1=3.05x3.05 S2=6.2x6.2 S3=9x9 S1-S2 S2-S3")
  save_from_another_tab(tab, survey)
  tab.click("Old unit")
  expect tab.texts(css(".sampled")) == ["C as S3", "A as S1", "B as S2"]
  expect tab.texts(css(".dots .number")) == ["0.300 m", "0.305 m", "0.310 m"]
  expect tab.is_visible("Estimate: 0.305 m") and tab.texts(css(".nearest dt")) == ["English foot"]
  expect tab.attribute(css(".dots li:last-child .dot"), "style") == "left: 74.6%;"
}
