// A bird that faces right, with its feet at the origin. The style sheet bends it into its dance.
import ./dance { Dance }

const open_wing = "M0 4C-9-2-20-17-30-19C-42-21-54-19-64-13C-52-12-42-9-34-4C-24 3-14 12-2 13Z"

pub view Albatross(dance: Dance, is_dancing: Bool = false, is_flying: Bool = false) {
  has_open_wings = is_flying or dance == :wing_fan

  <g class="albatross pose-{dance.name}" class.dancing={is_dancing} class.flying={is_flying}>
    <path class="leg" d="M-8-14V0h9l-9-3"/>
    <path class="leg front" d="M2-14V0h9l-9-3"/>
    <g class="torso">
      if has_open_wings {
        <g transform="translate(-4 -42) scale(-0.92 0.92)">
          <path class="wing open" d={open_wing}/>
        </g>
      }
      <path class="wing" d="M-26-33L-42-27L-24-20Z"/>
      <path class="belly" d="M-33-28C-26-42 6-46 17-34C24-22 14-9-4-9C-18-9-28-18-33-28Z"/>
      <path class="plumage" d="M-33-28C-26-42 6-46 17-34C23-24 14-14-2-14C-16-14-28-20-33-28Z"/>
      <g class="neck">
        <path class="plumage" d="M0-32C4-42 7-48 7-58H25C23-48 20-40 19-28Z"/>
        <g class="head">
          <path class="bill" d="M23-62L41-60Q47-59 45-53L42-55L23-53Z"/>
          <circle class="plumage" cx="16" cy="-58" r="10"/>
          <path class="brow" d="M12-60Q18-65 23-61Q20-55 12-60Z"/>
          <circle class="eye" cx="19.5" cy="-60.5" r="1.9"/>
        </g>
      </g>
      if has_open_wings {
        <g transform="translate(0 -39)"><path class="wing open" d={open_wing}/></g>
      } else {
        <path class="wing" d="M-46-35C-30-38-8-48 5-37C8-28-2-20-14-21C-26-22-36-29-46-35Z"/>
        <path class="feathers" d="M-30-32Q-16-26-6-28M-22-36Q-12-32-3-34"/>
      }
    </g>
  </g>
}
