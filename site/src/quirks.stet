// Parents aren't photographers. These are their faults, none of which changes the eclipse.
import ./families { Parent, parent_in }
import ./scenery { Tree }
import ./seating { Chair, chairs_per_row }

type Quirk = steady | thumb | askew | aims_low | far_off | sepia | gray | blurred | filming | tree

table quirk(parent: Parent) -> Quirk {
  :b3 or :c8 or :a6 => :thumb
  :b2 or :c4        => :askew
  :a4 or :b5        => :aims_low
  :a2 or :a7        => :far_off
  :c2               => :sepia
  :a3 or :c3        => :gray
  :c1               => :blurred
  :b7               => :filming
  :a8               => :tree
  else              => :steady
}

// An SVG transform for how the phone is held, which is never quite straight.
pub fn framing(chair: Chair) -> Text {
  tilt = chair * 7 % 13 - 6
  match quirk(parent_in(chair)) {
    :askew => "rotate({if tilt < 0 { -28 } else { 28 }})"
    :aims_low => "translate(0 -110) rotate({tilt})"
    :far_off => "scale(0.75) rotate({tilt})"
    :tree => "translate(-70 0) scale(0.85) rotate({tilt})"
    else => "rotate({tilt})"
  }
}

pub fn tint(chair: Chair) -> Literal? {
  match quirk(parent_in(chair)) {
    :sepia => "brightness(0.75) sepia(1)"
    :gray => "grayscale(1)"
    else => none
  }
}

// This is for the scenery alone, since it would wipe out a thin sliver of sun.
pub fn blur(chair: Chair) -> Literal? {
  if quirk(parent_in(chair)) == :blurred { "blur(8px)" } else { none }
}

// Whatever is between the lens and the stage.
pub view InTheWay(chair: Chair) {
  live parent = parent_in(chair)

  for row in 0..chair / chairs_per_row {
    <g
      transform="translate({(chair * 53 + row * 290) % 480 - 240} {262 + row * 14})"
      fill="#05030f"
    >
      <ellipse rx="36" ry="42"/>
      <ellipse cy="4" rx="42" ry="11"/>
      <ellipse cy="68" rx="84" ry="38"/>
    </g>
  }
  match quirk(@parent) {
    :thumb => <Thumb color={@parent.skin.color}/>
    :tree => <Tree transform="translate(205 120) scale(3.2)"/>
    :filming => {
      <circle cx="-236" cy="-206" r="16" fill="#f03e3e"/>
      <text
        x="-210"
        y="-193"
        font-size="38"
        font-family="sans-serif"
        text-anchor="start"
        fill="#fff"
      >
        "REC"
      </text>
    }
    else => {}
  }
}

view Thumb(color: Literal) {
  <g transform="translate(-270 -230) rotate(-42)">
    <rect x="-78" y="-150" width="156" height="280" rx="78" fill={color}/>
    <path
      d="M-44 40q44 26 88 0M-30 72q30 20 60 0M-54 6q54 28 108 0"
      fill="none"
      stroke="#0002"
      stroke-width="5"
    />
  </g>
}
