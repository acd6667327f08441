// The choice of what to break the answer down by, and the way back from one group to all.
import ../stages/grouping { Grouping, labels_offered }
import ../workspace

const always_offered: List<Grouping> = [:nothing, :server, :edges]

pub view GroupBar() {
  live labels = labels_offered(workspace.intake.sources, workspace.grouping)

  fn choose(picked: Str) {
    offered = always_offered + @labels.map(name => Grouping.label(name))
    if offered.first_where(it => value_of(it) == picked) is some(grouping) {
      workspace.group_by(grouping)
    }
  }

  <div id="group-bar" class="group-bar" tabindex="-1">
    if workspace.groups.shown_group() is some(group) {
      <p class="shown">
        <b class="swatch server-{group.color}">"Showing only “{group.name}”"</b>
        <button class="small" on.click={workspace.show_all()}>"Show all groups"</button>
      </p>
    }
    <label>
      "Group by"
      <select value={value_of(workspace.grouping)} on.change={choose(value)}>
        for grouping in always_offered key grouping.text() { <Choice grouping={grouping}/> }
        if not @labels.is_empty() {
          <optgroup label="Labels">
            for name in @labels { <Choice grouping={:label(name)}/> }
          </optgroup>
        }
      </select>
    </label>
  </div>
}

view Choice(grouping: Grouping) {
  <option value={value_of(grouping)}>{grouping.text()}</option>
}

// A label may itself be called “Server”.
fn value_of(grouping: Grouping) -> Text {
  if grouping is :label(name) { "label {name}" } else { grouping.text() }
}
