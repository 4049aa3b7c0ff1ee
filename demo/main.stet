// Two probes drift a millimeter apart, about 10^60 meters from home. A camera dives toward them
// from a view of the whole universe, and draws them with F32s, as a GPU would. Then another dives
// on a stroke, until its ends are far too distant for any float.
import everyscale { Frame, Position, Transform, View }

// The screen reaches 1000 pixels from its middle, and nothing may be a hundredth of a pixel off.
const radius = 1000.0
const tolerance = 0.01

// What would go in a vertex buffer. It only has to be made again when the frame is recentered.
fn vertices(frame: Frame<2, F32>, points: [Position<2>]) -> List<[F32; 2]> {
  points.filter_map(point => frame.local(point)?.at)
}

fn main() {
  dive_on_probes()
  dive_on_stroke()
}

fn dive_on_probes() {
  first = Position.from_floats([1e60, -3e59])
  second = first.plus(Position.from_floats([0.001, 0.0]))
  probes = [first, second]
  gap = second.minus(first).axes[0].to_float() else panic("a millimeter fits in an F64")
  Console.print("As F64s, the probes are {(1e60 + 0.001) - 1e60} m apart.")
  Console.print("As positions, they are {gap} m apart.")

  // At first one pixel is 2^191 meters, and the camera is centered on home.
  var view = View { camera: Transform { center: Position<2>.origin(), zoom: -191 }, radius }
  var frame = Frame<2, F32>.new(view, tolerance)
  var buffer = vertices(frame, probes), recenterings = 0

  for _ in 0..208 {
    // Zoom in on the pointer, which stays on the first probe.
    pointer = view.camera.apply(first)
    view.camera = view.camera.then(Transform.zooming(1, about: pointer))

    if frame.needs_recentering(view) {
      frame.recenter(view)
      buffer = vertices(frame, probes)
      recenterings += 1
    }

    placement = frame.placement(view) else panic("the frame was just checked")
    if view.camera.zoom >= 9 and view.camera.zoom % 4 == 1 {
      pixels = buffer.map(at => placement.on_screen(at)[0].to_fixed(2))
      Console.print("At zoom 2^{view.camera.zoom}, they are drawn at x = {pixels.join(" and ")}.")
    }
  }

  Console.print("The frame was recentered {recenterings} times in 208 zooms.")
}

fn dive_on_stroke() {
  (from, to) = (Position.from_ints([0, 0]), Position.from_ints([900, 300]))

  // The camera is centered so near the stroke that the gap only shows at the end of the dive.
  center = Position.from_ints([3, 1]).plus(Position.from_ints([0, 1]).scaled(-193))
  var view = View { camera: Transform { center, zoom: 0 }, radius }
  var frame = Frame<2, F32>.new(view, tolerance)

  for zoom in 0..=204 {
    view.camera.zoom = zoom
    if frame.needs_recentering(view) { frame.recenter(view) }
    placement = frame.placement(view) else panic("the frame was just checked")

    // Unlike the probes' floats, a cut belongs to one view, so it's made again for each.
    line = if frame.cutter(view).cut_segment(from, to) is some((first, last)) {
      "runs from {shown(placement.on_screen(first.at))} to {shown(placement.on_screen(last.at))}"
    } else {
      "is out of view"
    }

    if [0, 30, 125, 200, 204].has(zoom) { Console.print("At zoom 2^{zoom}, the stroke {line}.") }
  }
}

fn shown(pixel: [F32; 2]) -> Text { "({pixel[0].to_fixed(2)}, {pixel[1].to_fixed(2)})" }
