"""Notes what the built site paints on its canvases. None of this comes from the code that paints."""

# `box_of_words` takes a context and the arguments of its `fillText`, and gives the box of their ink
# on the canvas. A box is its left, top, right and bottom.
WORD_BOX = """
window.box_of_words = (pen, text, x, y, max_width = Infinity) => {
  const ink = pen.measureText(text), squeeze = Math.min(1, max_width / ink.width)
  return [
    { x: x - squeeze * ink.actualBoundingBoxLeft, y: y - ink.actualBoundingBoxAscent },
    { x: x + squeeze * ink.actualBoundingBoxRight, y: y + ink.actualBoundingBoxDescent },
  ].map(corner => pen.getTransform().transformPoint(corner)).flatMap(at => [at.x, at.y])
};
"""

# `map_after(ms)` runs one frame, and gives what it painted on the map. The words are sorted into
# `ring_labels`, `miss_labels` and `other_words`. Each comes with the last solid box, and the count
# of lines, painted before it.
SURVEYOR = WORD_BOX + """
{
  const pen = CanvasRenderingContext2D.prototype
  let map, under, path = {}

  // Nobody sees these frames, so these calls are noted and not carried out.
  for (const name of ['moveTo', 'rect', 'clip', 'fillRect']) pen[name] = () => {}
  const watch = (name, note) => pen[name] = function (...args) {
    if (map && this.canvas.id == 'map') note.apply(this, args)
  }
  watch('beginPath', () => path = { points: [] })
  watch('lineTo', (x, y) => path.points.push([x, y]))
  watch('arc', (x, y, radius) => path.ring = { x, y, radius })
  watch('ellipse', (x, y, radius) => path.disc = { x, y, radius })
  watch('roundRect', (x, y, width, height) => path.box = [x, y, x + width, y + height])
  watch('stroke', () => path.ring ? map.rings.push(path.ring) : map.lines.push(path.points))
  watch('fill', function () {
    if (path.box && this.globalAlpha == 1) under = path.box
    if (this.fillStyle == '#ff7d9c') map.dots.push(path.disc)
    if (this.fillStyle == '#9aa5c7') map.ring_backings.push(path.box)
    if (this.fillStyle == '#ffd166' && path.points.length == 4) {
      const [top, right, bottom, left] = path.points
      map.diamond = [left[0], top[1], right[0], bottom[1]]
    }
  })
  watch('fillText', function (text, ...place) {
    const kind = /^\\d/.test(text) ? 'ring_labels' : text.startsWith('+') ? 'miss_labels' : 'other_words'
    map[kind].push({ text, box: box_of_words(this, text, ...place), under, lines_before: map.lines.length })
  })
  window.map_after = async ms => {
    const { clientWidth: width, clientHeight: height } = document.querySelector('#map')
    const painted = map = {
      width, height, dots: [], rings: [], lines: [], diamond: null,
      ring_backings: [], ring_labels: [], miss_labels: [], other_words: [],
    }
    await run_frames(1, ms)
    map = null
    return painted
  }
}
"""


def step_at(seen, x, length):
    """The step that's this far across a map, in a meeting of this length."""
    step_width = (seen["width"] * 0.93 - 20) / length
    return round((x - 20) / step_width)


def boxes_of(words):
    return [each["box"] for each in words]


def overlap(one, other):
    return one[0] < other[2] and other[0] < one[2] and one[1] < other[3] and other[1] < one[3]


def is_inside(box, outer):
    return outer[0] <= box[0] and outer[1] <= box[1] and box[2] <= outer[2] and box[3] <= outer[3]
