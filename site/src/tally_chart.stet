// What silence does to a period's people, as figures and as one bar.
import ../../share/tally { Tally }

data Part { key tone: Literal, label: Text, count: Int }

fn parts_of(tally: Tally, is_past: Bool) -> List<Part> {
  [
    Part {
      tone: "stopping",
      label: if is_past { "Stopped by silence" } else { "Would stop" },
      count: tally.stopping,
    },
    Part {
      tone: "dropping",
      label: if is_past { "Dropped by silence" } else { "Would drop" },
      count: tally.dropping,
    },
    Part {
      tone: "steady",
      label: if is_past { "Carried on" } else { "Would carry on" },
      count: tally.carrying_on,
    },
    Part { tone: "answered", label: "Replied", count: tally.replied },
  ]
}

pub view TallyChart(tally: Tally, is_past: Bool = false, has_replies: Bool = true) {
  live parts = parts_of(tally, is_past).filter(part => has_replies or part.tone != "answered")

  <div class="tally">
    <dl>
      for part in @parts {
        <div class={part.tone}><dt>{part.label}</dt><dd>"{part.count}"</dd></div>
      }
    </dl>
    <div class="shares" aria-hidden="true">
      for part in @parts if part.count > 0 {
        <div class={part.tone} style.flex-grow="{part.count}"></div>
      }
    </div>
  </div>
}
