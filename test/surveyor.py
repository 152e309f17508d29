"""Notes what the built site paints on its map."""

# `map_after(ms)` runs one frame, and gives what it painted on the map. A box is its left, top,
# right and bottom. Words come with the last solid box, and the count of lines, painted before them.
SURVEYOR = """
{
  const pen = CanvasRenderingContext2D.prototype
  let map, under, path = {}

  // Nobody sees these frames, so these calls are noted and not carried out.
  for (const name of ['moveTo', 'rect', 'clip', 'fillRect']) pen[name] = () => {}
  const watch = (name, note) => pen[name] = function (...args) {
    if (map && this.canvas.id == 'map') note.apply(this, args)
  }
  watch('beginPath', () => path = { points: [] })
  watch('lineTo', (x, y) => path.points.push([x, y]))
  watch('arc', (x, y, radius) => path.ring = { x, y, radius })
  watch('ellipse', (x, y, radius) => path.disc = { x, y, radius })
  watch('roundRect', (x, y, width, height) => path.box = [x, y, x + width, y + height])
  watch('stroke', () => path.ring ? map.rings.push(path.ring) : map.lines.push(path.points))
  watch('fill', function () {
    if (path.box && this.globalAlpha == 1) under = path.box
    if (this.fillStyle == '#ff7d9c') map.dots.push(path.disc)
    if (this.fillStyle == '#9aa5c7') map.backings.push(path.box)
    if (this.fillStyle == '#ffd166' && path.points.length == 4) {
      const [top, right, bottom, left] = path.points
      map.diamond = [left[0], top[1], right[0], bottom[1]]
    }
  })
  watch('fillText', function (text, x, y, max_width = Infinity) {
    const ink = this.measureText(text), squeeze = Math.min(1, max_width / ink.width)
    const box = [
      { x: x - squeeze * ink.actualBoundingBoxLeft, y: y - ink.actualBoundingBoxAscent },
      { x: x + squeeze * ink.actualBoundingBoxRight, y: y + ink.actualBoundingBoxDescent },
    ].map(corner => this.getTransform().transformPoint(corner)).flatMap(at => [at.x, at.y])
    map[/^\\d/.test(text) ? 'labels' : 'words'].push({ text, box, under, lines_before: map.lines.length })
  })
  window.map_after = async ms => {
    const { clientWidth: width, clientHeight: height } = document.querySelector('#map')
    map = { width, height, dots: [], rings: [], lines: [], backings: [], labels: [], words: [], diamond: null }
    await run_frames(1, ms)
    const painted = map
    map = null
    return painted
  }
  window.every_third_map = async count => {
    const maps = []
    for (let frame = 0; frame < 3 * count; frame++) maps.push(await map_after(100))
    return maps.filter((_, frame) => frame % 3 == 0)
  }
  window.maps_to_the_end = async () => {
    const maps = []
    while (document.querySelector('#hold')) maps.push(await map_after(100))
    return maps.filter(map => map.rings.length)
  }
}
"""


def overlap(one, other):
    return one[0] < other[2] and other[0] < one[2] and one[1] < other[3] and other[1] < one[3]


def is_inside(box, outer):
    return outer[0] <= box[0] and outer[1] <= box[1] and box[2] <= outer[2] and box[3] <= outer[3]
