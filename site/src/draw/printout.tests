import test_tabs { BrowserTab }
import ../helpers { download_pages, open_blank_page, set_up }
import ./reading { cut_beyond, glue_lines_on, lines_on }

with test_tabs

// Both ends of each slider, with odd and even numbers of pleats.
const fans = [(8, 110), (8, 180), (13, 135), (23, 165), (24, 110), (24, 180)]

test "on any fan, the printed folds take turns, and the stand has a line for each valley" {
  set_time_limit(120s)
  (pleats, spread) = fans[each(0..fans.size)]
  tab = open_blank_page()
  set_up(tab, pleats, spread, 45)
  page = download_pages(tab)[0]

  lines = lines_on(page)
  expect lines.map(line => line.kind.name).join(" ")
    == "cut {"ridge valley ".repeat(pleats - 1)}ridge cut"
  for i, line in lines {
    expect line.degrees.is_near(160.0 * F64(i - pleats) / F64(pleats), 0.1)
  }

  glue_lines = glue_lines_on(page)
  expect glue_lines.size == pleats + 1
  for i, degrees in glue_lines {
    expect degrees.is_near(F64(spread) * (F64(i) / F64(pleats) - 0.5), 0.2)
  }
}
