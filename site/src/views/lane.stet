import ../game
import ../strip { Strip }
import ./slice { Slice }

// How many years of the bench a strip's tag needs.
const tag_years = 24

pub view Lane(strip: Strip) {
  <li class="lane" class.dated={strip.is_dated}>
    <div
      class="strip"
      style.left="{strip.placement.start}%"
      style.width="{strip.placement.length()}%"
    >
      <Slice strip={strip}/>
      <Tag strip={strip}/>
    </div>
  </li>
}

view Tag(strip: Strip) {
  <div class="tag" class.after={strip.placement.start < tag_years}>
    <p class="title">
      <b>{strip.shell.name}</b>
      " {strip.shell.centimeters()} cm · "
      if strip.is_dated { {years_text(strip)} } else { "undated" }
    </p>
  </div>
}

fn years_text(strip: Strip) -> Text {
  game.site.span_text(strip.placement.start, strip.placement.last_year())
}
