// Reads as much of one of Chromium's PDFs as it takes to see what's printed where.
import { inflateSync } from "node:zlib"

// Each sheet's texts, as { text, x, y, size }, and filled shapes, as
// { color, left, top, right, bottom }. They're in points from the sheet's top left corner.
export function readSheets(bytes) {
  const objects = new Map([...bytes.toString("latin1").matchAll(/(\d+) 0 obj\n(.*?)\nendobj/gs)].map(([, id, body]) => [id, body]))
  const stream = id => inflateSync(Buffer.from(objects.get(id).match(/stream\n(.*)\nendstream/s)[1], "latin1")).toString("latin1")
  const letters = font => readLetters(stream(objects.get(font).match(/\/ToUnicode (\d+)/)[1]))
  return [...objects.values()].filter(body => body.startsWith("<</Type /Page\n")).map(page => {
    const height = Number(page.match(/\/MediaBox \[0 0 \S+ (\S+)\]/)[1])
    const fonts = new Map([...page.matchAll(/(\/F\d+) (\d+) 0 R/g)].map(([, name, id]) => [name, letters(id)]))
    return draw(stream(page.match(/\/Contents (\d+)/)[1]), fonts, height)
  })
}

// A font's letters, by their codes.
function readLetters(table) {
  const letters = new Map()
  for (const [line] of table.split("endcodespacerange")[1].matchAll(/^<.*>$/gm)) {
    const [first, ...rest] = line.match(/\w+/g).map(hex => parseInt(hex.slice(0, 4), 16))
    const [last, letter] = rest.length == 1 ? [first, ...rest] : rest
    for (let code = first; code <= last; code++) letters.set(code, String.fromCharCode(letter + code - first))
  }

  return letters
}

const place = ([a, b, c, d, e, f], x, y) => [a * x + c * y + e, b * x + d * y + f]

function times(outer, [a, b, c, d, e, f]) {
  const turn = [...outer.slice(0, 4), 0, 0]
  return [...place(turn, a, b), ...place(turn, c, d), ...place(outer, e, f)]
}

function draw(content, fonts, height) {
  const texts = [], shapes = [], saved = []
  let state = { matrix: [1, 0, 0, -1, 0, height] }, operands = [], points = [], font
  for (const token of content.split(/\s+/)) {
    if (!/^[A-Za-z]+\*?$/.test(token)) {
      operands.push(token)
      continue
    }

    const numbers = operands.map(Number)
    const [x, y, width, tall] = numbers
    switch (token) {
      case "q": saved.push({ ...state }); break
      case "Q": state = saved.pop(); break
      case "cm": state.matrix = times(state.matrix, numbers); break
      case "rg": state.color = numbers.map(part => Math.round(255 * part)).join(" "); break
      case "m": case "l": case "c": points.push(place(state.matrix, ...numbers.slice(-2))); break
      case "re": points.push(place(state.matrix, x, y), place(state.matrix, x + width, y + tall)); break
      case "f": case "f*": shapes.push({ color: state.color, ...bounds(points) }); points = []; break
      case "S": case "n": points = []; break
      case "Tf": font = { letters: fonts.get(operands[0]), size: numbers[1] }; break
      case "Tm": {
        const [x, y] = place(state.matrix, ...numbers.slice(-2))
        texts.push({ text: "", x, y, size: font.size * state.matrix[0] })
        break
      }
      case "Tj":
        for (const code of operands[0].match(/\w{4}/g)) texts.at(-1).text += font.letters.get(parseInt(code, 16))
    }

    operands = []
  }

  return { texts, shapes }
}

function bounds(points) {
  const xs = points.map(([x]) => x), ys = points.map(([, y]) => y)
  return { left: Math.min(...xs), top: Math.min(...ys), right: Math.max(...xs), bottom: Math.max(...ys) }
}
