// The network as a diagram, in which signal flows from left to right.
import icons { Icon }
import extra/zoomable { Zoom, Zoomable }
import ../rules/conditions { Condition, condition }
import ../rules/hours { Hour, horizon }
import ../rules/layout { Spot, lay_out }
import ../rules/outlook { Outlook }
import ../rules/sites { Site }
import ../words
import ./site_editor { edit_site }

const column_width = 168.0
const row_height = 72.0
const trunk_x = 30.0

data Point { x: F64, y: F64 }

fn center(spot: Spot) -> Point {
  Point { x: 140.0 + F64(spot.column) * column_width, y: 32.0 + spot.row * row_height }
}

// On a phone, the names are too small to read with the whole map in view. So it opens with the
// drawing at its own size, on the first gateway and what it feeds. These sizes in pixels follow the
// style sheets.
fn phone_zoom(window: (Int, Int), drawing: Point, entry_y: F64) -> Zoom? {
  if window.0 >= 600 and window.1 >= 500 { return none }
  frame = Point { x: F64(window.0) - 56.0, y: min(416.0, F64(window.1) * 0.75) }
  scale = max(1.0, max(drawing.x / frame.x, drawing.y / frame.y))
  Zoom.new(
    scale: scale,
    x: middle(
      center(Spot { column: 0, row: 0.0 }).x + column_width / 2.0,
      drawing.x,
      frame.x,
      scale,
    ),
    y: middle(entry_y, drawing.y, frame.y, scale),
  )
}

// What to put in the middle of the frame, from 0 to 1, to show `wanted` and no empty margin.
fn middle(wanted: F64, drawing: F64, frame: F64, scale: F64) -> F64 {
  reach = max(0.0, (drawing - frame) / 2.0)
  0.5 + (wanted - drawing / 2.0).clamp(-reach, reach) / (frame * scale)
}

pub view NetworkMap(outlook: Outlook, hour: Hour) {
  var zoom = Zoom.new()
  var opening_zoom = Zoom.new()  // The zoom differs from this once it's been changed by hand.

  live points = lay_out(outlook.board).map(center)
  live width = max(900.0, (@points.map(point => point.x).max() else 0.0) + 88.0)

  // The zoom buttons are in the bottom right corner, so a site over there needs more room below it.
  live floors = @points.map(point => point.y + if point.x > @width - 200.0 { 100.0 } else { 58.0 })
  live height = max(200.0, @floors.max() else 0.0)
  live entry_y = @points.min_by(point => (point.x, point.y))?.y else 0.0
  live max_scale = max(24.0, @opening_zoom.scale * 2.0)

  fn readable_zoom() -> Zoom? {
    phone_zoom(Window.size(), Point { x: @width, y: @height }, @entry_y)
  }

  fn open_at(chosen: Zoom) { (@zoom, @opening_zoom) = (chosen, chosen) }

  task open_readably {
    restart on @width, @height, @entry_y

    open_at(readable_zoom() else return)
  }

  task follow_window {
    loop {
      await Window.wait_for(["resize"])
      if @zoom == @opening_zoom { open_at(readable_zoom() else Zoom.new()) }
    }
  }

  <Zoomable label="Network map" class="map" zoom={edit @zoom} most={@max_scale}>
    <svg viewBox="0 0 {@width} {@height}" class="network" role="group" aria-label="Sites and links">
      <line class="trunk" x1={trunk_x} x2={trunk_x} y1="16" y2={@height - 16.0}/>
      <text class="trunk-name" transform="translate(18 {@height / 2.0}) rotate(-90)">
        "MAIN NETWORK"
      </text>
      <Links outlook={outlook} hour={hour} points={@points}/>
      for at, site in outlook.board.sites {
        <Tower
          site={site}
          point={@points[at]}
          state={condition(outlook, at, hour: hour)}
          hours_left={hours_left(outlook, at, hour)}
        />
      }
    </svg>
  </Zoomable>
}

view Links(outlook: Outlook, hour: Hour, points: [Point]) {
  for at, node in outlook.nodes key at {
    to = points[at]
    if node.is_gateway {
      <Wire from={Point { x: trunk_x, y: to.y }} to={to} is_cut={false} is_lit={true}/>
    }
    for index, feed in node.feeds key index {
      works = feed.works.has(hour)
      <Wire
        from={points[feed.source]}
        to={to}
        is_cut={not works}
        is_lit={works and outlook.live[feed.source].has(hour)}
      />
    }
  }
}

view Wire(from: Point, to: Point, is_cut: Bool, is_lit: Bool) {
  // A link always leaves to the right and arrives from the left, which shows the way that it runs.
  bend = if to.x > from.x { 100.0 } else { column_width }
  curve = "M{from.x} {from.y} C{from.x + bend} {from.y} {to.x - bend} {to.y} {to.x} {to.y}"

  <g class="wire" class.is-lit={is_lit} class.is-cut={is_cut}>
    <path d={curve}/>
    if is_lit { <path class="pulse" d={curve}/> }
    if is_cut {
      <path
        class="cross"
        d="M{(from.x + to.x) / 2.0} {(from.y + to.y) / 2.0} m-6 -6 l12 12 m0 -12 l-12 12"
      />
    }
  </g>
}

view Tower(site: Site, point: Point, state: Condition, hours_left: Int?) {
  caption = match (state, hours_left) {
    (:damaged, _) => "Down · {site.stage.label.lower_ascii()}"
    (:live, some(hours)) => "Dark within {hours} h"
    else => "{state.label}"
  }

  <g
    class="tower"
    class.is-fading={hours_left is not none}
    data-condition={state}
    transform="translate({point.x} {point.y})"
    role="button"
    tabindex="0"
    aria-label="Edit {site.name}: {caption}"
    on.click={edit_site(site.id)}
    on.keydown.enter.prevent={edit_site(site.id)}
    on.keydown.space.prevent={edit_site(site.id)}
  >
    <rect class="target" x="-44" y="-22" width="88" height="70"/>
    if state == :live { <circle class="glow" r="24"/> }
    <circle class="disc" r="16"/>
    <g transform="translate(-9 -9)">
      match state {
        :live | :cut_off => <Icon name={icons.radio_tower} width="18" height="18"/>
        :no_fuel => <Icon name={icons.fuel} width="18" height="18"/>
        :damaged => <Icon
          name={if site.stage == :unreachable { icons.construction } else { icons.wrench }}
          width="18"
          height="18"
        />
      }
    </g>
    <text class="name" y="32">{words.shortened(site.name, 22)}</text>
    <text class="caption" y="46">{caption}</text>
  </g>
}

// How long a live site has left, if that's a day or less.
fn hours_left(outlook: Outlook, at: Size, hour: Hour) -> Int? {
  if not outlook.live[at].has(hour) { return none }
  for later in hour + 1..min(hour + 25, horizon) {
    if not outlook.live[at].has(later) { return later - hour }
  }

  none
}
