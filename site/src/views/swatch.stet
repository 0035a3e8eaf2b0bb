// Each group keeps one color throughout the page.
import ../rules/group { Group }

const colors: List<Literal> = [
  "#d9683f", "#a560a8", "#e0a52e", "#4a8fc9", "#3f9a7a",
  "#d8698c", "#66718f", "#94a63c", "#9a6b4a", "#45b3bd",
]

pub fn color_of(group: Group) -> Literal { colors[group.id % colors.size] }

pub view Swatch(group: Group) {
  <span class="swatch" style.background-color={color_of(group)}></span>
}

pub view GroupName(group: Group) {
  <span class="group-name"><Swatch group={group}/><span>{group.name}</span></span>
}
