// A grid with a row for each place and a column for each child.
import icons { Icon }
import widgets/floating
import ./picture/faces { Portrait }
import ./rules/marks { Sheet, Square, Status }
import ./rules/yard { Child, Place }
import ./words

// Tooltips don't answer to a finger, so a tap on a square shows its tip until the next tap. A tap
// is heard as a pointerup, which a disabled button gets too, and which doesn't follow a scroll.
var tapped: Square? = none

pub fn hide_tapped_tip() { @tapped = none }

// The squares that the ways decide can't be pressed, and nor can any in a grid that's locked.
pub view Grid(
  places: [Place],
  sheet: Sheet,
  is_locked: Bool = false,
  tips: Map<Square, Text> = Map(),
  on.press: Square,
) {
  live total = sheet.fitting(sheet.ways).size

  <table class="grid">
    <thead>
      <tr>
        <td></td>
        for child in Child.all {
          <th scope="col"><Portrait child={child}/>{child.label}</th>
        }
      </tr>
    </thead>
    <tbody>
      for place in places {
        <tr>
          <th scope="row">{place.label}</th>
          for child in Child.all {
            square = Square { child, place }
            // A square with a tip has a disabled button, so its cell takes the focus.
            <td
              data-tip={tips.get(square)}
              tabindex={if tips.has(square) { 0 }}
              on.pointerup={
                if tips.has(square) and (event.touch or event.pen) {
                  @tapped = square
                  event.stop_propagation()
                }
              }
            >
              <Cell
                square={square}
                status={sheet.status(square)}
                total={@total}
                is_locked={is_locked}
                on.press={on.press(square)}
              />
            </td>
          }
        </tr>
      }
    </tbody>
  </table>
  if @tapped is some(square) and tips.get(square) is some(tip) {
    <TappedTip square={square} tip={tip}/>
  }
}

// A tap on the tip itself hides it only at the click, which would otherwise mark the square below.
view TappedTip(square: Square, tip: Str) {
  <floating.Panel
    id="tapped-tip"
    anchor={:element("[data-square={square.child.name}-{square.place.name}]")}
    placement={floating.Placement { side: :top, align: :center }}
  >
    <button class="plain tip" on.pointerup={event.stop_propagation()} on.click={hide_tapped_tip()}>
      {tip}
    </button>
  </floating.Panel>
}

view Cell(square: Square, status: Status, total: Int, is_locked: Bool, on.press) {
  <button
    class="plain square child-{square.child.name}"
    data-square="{square.child.name}-{square.place.name}"
    data-status={describe(status)}
    aria-label="{square.child.label} {words.at(square.place)}: {describe(status)}"
    disabled={is_locked or status is :certain | :ruled_out}
    on.click={on.press()}
  >
    match status {
      :certain | :placed => <Portrait child={square.child}/>
      :ruled_out | :crossed => <Icon name={icons.x}/>
      :open(ways) => if ways > 0 {
        <span class="dot" style.width="{dot_size(ways, total)}px"></span>
      }
    }
  </button>
}

table describe(status: Status) -> Str {
  :certain   => "certain"
  :ruled_out => "ruled out"
  :placed    => "placed"
  :crossed   => "crossed out"
  :open(0)   => "doesn’t fit"
  :open(_)   => "possible"
}

// A dot's area is the share of the ways that have the child there.
fn dot_size(ways: Int, total: Int) -> F64 {
  max(5.0, (24.0 * (F64(ways) / F64(total)).sqrt()).round())
}
