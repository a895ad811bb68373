// A small drawing of a fridge, which shows what it's doing.
import ./models { Model, Shape }
import ./reading { Load }

const floor = 96.0
const middle = 44.0

table size_of(shape: Shape) -> (F64, F64) {
  :single         => (38.0, 64.0)
  :top_freezer    => (40.0, 80.0)
  :bottom_freezer => (38.0, 88.0)
  :side_by_side   => (54.0, 84.0)
}

// These paths are measured from the cabinet's top left corner.
table seam_of(shape: Shape) -> Str {
  :single         => "M0 56h38"
  :top_freezer    => "M0 26h40"
  :bottom_freezer => "M0 56h38"
  :side_by_side   => "M23 0v84"
}

table handles_of(shape: Shape) -> Str {
  :single         => "M6 20h9"
  :top_freezer    => "M6 12v9M6 32v16"
  :bottom_freezer => "M6 30v20M10 62h18"
  :side_by_side   => "M19 26v26M27 26v26"
}

pub view FridgePicture(model: Model, load: Load = :unpowered, is_door_open: Bool = false) {
  (width, height) = size_of(model.shape)

  <svg class="fridge {model.name} {load.name}" viewBox="0 0 88 100" aria-hidden="true">
    <ellipse class="shadow" cx={middle} cy={floor + 1.0} rx={width / 2.0 + 6.0} ry="2.5"/>
    <g transform="translate({middle - width / 2.0} {floor - height})">
      <rect
        class="cabinet"
        width={width}
        height={height}
        rx={if model.shape == :single { 9 } else { 4 }}
      />
      if is_door_open {
        <rect class="inside" x="3" y="3" width={width - 6.0} height={height - 9.0} rx="2"/>
        <path class="seam" d="M3 20h{width - 6.0}M3 34h{width - 6.0}M3 48h{width - 6.0}"/>
        <path class="cabinet door" d="M{width} 1l14 -4v{height + 2.0}l-14 -4z"/>
      } else {
        <path class="seam" d={seam_of(model.shape)}/>
        <path class="handles" d={handles_of(model.shape)}/>
        <circle class="lamp" cx={width - 8.0} cy="9" r="2.6"/>
      }
      if load == :compressor {
        <path class="hum" d="M-4 {height - 16.0}q-3 5 0 10m-4 -13q-5 8 0 16"/>
      }
      if load == :heater {
        <path class="steam" d="M-6 30q-4 -5 0 -10t0 -10m-6 22q-4 -5 0 -10t0 -10"/>
      }
    </g>
  </svg>
}
