// The layout of each role's links, and of their counts.
import test_tabs { css }
import server/scenarios { wait }
import ./account { joined, signed_in }
import ./main { play }
import ./school { ann_at_work, apply_for, details, employer, place, School, Town }

test "the counts leave all of Applicants and Record to be read" with scenarios, test_tabs {
  play(() => {
    (school, volt, ann) = ann_at_work()
    _ = apply_for(ann, school.post(volt, details("Houses", [40], first: 10)), 10, 11)
    for (person, link) in [
      (volt, "a[href='/applicants']"),
      (school.coordinator, "a[href='/record']"),
    ] {
      tab = person.open_tab("/")
      count = tab.bounding_box(css("nav {link} .count"))
      expect not count.overlaps(tab.bounding_box(css("nav {link} .label")))
    }
  })
}

test "no count covers a word or leaves the window, whatever its digits and the window's width"
    with scenarios, test_tabs {
  set_time_limit(3m)
  play(() => {
    (school, volt, _) = (School(), employer("volt"), joined("cy"))
    (ann, houses) =
      (school.apprentice("ann"), school.post(volt, details("Houses", [40], length: 208)))
    due = each(1, 100)
    _ = (place(ann, volt, houses, 1, due), apply_for(ann, houses, 200, 201))
    wait(168h * (due + 1))
    for (name, counts) in [("volt", "1"), ("admin", "{due} 1")] {
      tab = signed_in(name).open_tab("/account")
      expect tab.texts(css("nav .count")).join(" ") == counts
      for width in [320, 390, 768, 769, 900, 1088, 1280] {
        tab.resize(width, 800)
        words = tab.bounding_boxes(css("nav .label, .brand, .shell > header > .row"))
        expect words.all(word => word.y >= 0 and word.x + word.width <= F64(width))
        for count in tab.bounding_boxes(css("nav .count")) {
          expect not words.any(word => count.overlaps(word))
          expect count.x >= 0 and count.x + count.width <= F64(width)
          expect count.y >= 0 and count.y + count.height <= 800
        }
      }
    }
  })
}

test "an apprentice's five links fit in the window, whatever its width" with scenarios, test_tabs {
  play(() => {
    tab = Town().ann.open_tab("/plan")
    for width in [320, 390, 768, 769, 900, 1088, 1280] {
      tab.resize(width, 800)
      words = tab.bounding_boxes(css("nav .label, .brand, .shell > header > .row"))
      for i, word in words {
        expect word.x >= 0 and word.x + word.width <= F64(width)
        expect not words[..i].any(other => word.overlaps(other))
      }
    }
  })
}
