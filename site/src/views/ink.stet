import ../rules/artwork { Shape }

pub view Ink(shapes: List<Shape>) {
  <g class="ink" stroke="#000" stroke-linejoin="round">
    for index, shape in shapes key index {
      <path
        d={shape.path}
        fill={shape.fill()}
        stroke-width={shape.line_width}
        stroke-dasharray={shape.dashes()}
      />
    }
  </g>
}
