import test_tabs { css, open_tab }

test "the page draws each sample" with test_tabs { expect open_tab("/").count(css(".ink")) == 12 }
