import test_tabs { css, open_tab }

test "the planter is drawn" with test_tabs { expect open_tab("/").count(css(".piece")) == 48 }
