// The panorama's creatures. Each stands at the origin, and `variety` picks how it looks.

table Species | outline: Str {
  staghorn    | "M0 0V-14M0 -8L-9 -19V-29M-9 -19L-15 -23M0 -14L7 -24V-36M7 -24L14 -28M0 -14L-2 -27"
  brain       | "M-13 0C-16 -21 16 -21 13 0ZM-8 -3Q-8 -11 -2 -12M-3 -2Q-3 -8 4 -11M3 -2Q4 -7 9 -7"
  grass       | "M0 0Q-7 -14 -1 -24T-3 -44M3 0Q10 -10 6 -19T10 -34M-3 0Q-12 -10 -10 -24"
  sponge      | "M-8 0L-12 -19Q-8 -23 -4 -20L-3 0ZM-3 0L-3 -29Q1 -32 5 -29L3 0ZM3 0L6 -15Q10 -17 13 -13L8 0Z"
  fan         | "M0 0V-6C-30 -22 -10 -40 0 -34C10 -42 30 -22 0 -6ZM0 -6L-10 -28M0 -6V-31M0 -6L11 -28"
}

const coral_hues: List<Int> = [12, 335, 38, 285, 355, 48, 20]

pub view Coral(variety: Int, size: F64) {
  species = Species.all[(variety + variety * variety / 7) % Species.all.size]
  hue = if species == :grass { 140 } else { coral_hues[variety % coral_hues.size] }

  <path
    class="coral species-{species.name}"
    d={species.outline}
    style.color="hsl({hue} 75% 68%)"
    style.scale="{size}"
  />
}

pub view Rubble() {
  <path class="rubble" d="M-6 -3l7 -4m-3 2l-2 -4M2 -3l5 -2"/>
}

pub view Fish(variety: Int) {
  <g transform="translate(0 {-48 - variety * 7 % 24})">
    <path
      class="fish"
      d="M-7 0Q-1 -6 4 -1L8 -4V4L4 1Q-1 6 -7 0Z"
      fill="hsl({25 + variety % 4 * 10} 100% 70%)"
      style.animation-delay="{-(variety % 7)}s"
    />
  </g>
}

pub view Clam(centimeters: Int) {
  lip = "M-24 -14q4 -13 8 -4t8 -2t8 -1t8 0t8 2t8 5"

  <g class="clam" style.scale="{0.5 + F64(centimeters) / 170.0}">
    <path class="valve" d="{lip}Q18 1 0 1T-24 -14Z"/>
    <path class="ribs" d="M-5 0L-18 -16M-1 0L-4 -20M3 0L12 -19M7 0L21 -11"/>
    <path class="mantle" d={lip}/>
    <path class="spots" d={lip}/>
  </g>
}
