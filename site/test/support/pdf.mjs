// Reads what's drawn on each sheet of a PDF. It knows only as much of the format as Chromium writes,
// and leaves out pictures and see-through groups.
import zlib from "node:zlib";

// Upright A4, in points, of which there are 72 to an inch.
export const sheetWidth = 595;

// A box is [left, bottom, right, top], in points.
const boxAround = points => [Math.min, Math.max].flatMap(pick =>
  [0, 1].map(axis => points.reduce((best, point) => pick(best, point[axis]), points[0][axis])));
const shared = (a, b) => a.map((edge, side) => (side < 2 ? Math.max : Math.min)(edge, b[side]));
export const sizeOf = ([left, bottom, right, top]) => ({ width: right - left, height: top - bottom });

// These two allow half a point, since boxes that only touch may be rounded into each other.
export const overlap = (a, b) => Object.values(sizeOf(shared(a, b))).every(length => length > 0.5);
export const contains = (outer, inner) =>
  shared(outer, inner).every((edge, side) => Math.abs(edge - inner[side]) < 0.5);

// A matrix is six numbers that scale, turn and shift a point. `place` applies one to a point, and
// `within` gives the matrix that applies its second and then `outer`.
const place = ([a, b, c, d, e, f], x, y) => [a * x + c * y + e, b * x + d * y + f];
const within = (outer, [a, b, c, d, e, f]) =>
  [...place([...outer.slice(0, 4), 0, 0], a, b), ...place([...outer.slice(0, 4), 0, 0], c, d), ...place(outer, e, f)];

function streamOf(object) {
  const packed = object.slice(object.indexOf("stream\n") + 7, object.lastIndexOf("\nendstream"));
  return zlib.inflateSync(Buffer.from(packed, "latin1")).toString("latin1");
}

// Each glyph's letters, and its width in ems.
function readFont(font, follow) {
  const [letters, widths] = [new Map(), new Map()];
  const entries = /^<(\w+)> (?:<(\w+)> )?<(\w+)>$/gm;
  for (const [, first, last = first, code] of streamOf(follow(font, "ToUnicode")).split("endcodespacerange")[1].matchAll(entries)) {
    const [from, to, ...units] = [first, last, ...code.match(/..../g)].map(hex => parseInt(hex, 16));
    for (let glyph = from; glyph <= to; glyph++) {
      letters.set(glyph, String.fromCharCode(...units.map(unit => unit + glyph - from)));
    }
  }

  const face = follow(font, "DescendantFonts");
  const listed = face.match(/\/W \[(.*)\]/)?.[1] ?? "";
  for (const [, first, each, last, all] of listed.matchAll(/(\d+) (?:\[(.*?)\]|(\d+) ([\d.]+))/g)) {
    const run = each?.split(" ") ?? Array(last - first + 1).fill(all);
    run.forEach((width, index) => widths.set(Number(first) + index, width / 1000));
  }

  const usual = (face.match(/\/DW ([\d.]+)/)?.[1] ?? 1000) / 1000;
  return glyph => ({ letter: letters.get(glyph) ?? "", width: widths.get(glyph) ?? usual });
}

// Returns the marks in the order that they're drawn. Each has a `kind` of text, fill or stroke, its
// `box`, the `clip` that it's cut to, and its `color`, which is null for a gradient. Text has its
// `words`, and the others have their numbers of `points` and of separate `parts`.
//
// A sheet is a list of operators, each of which comes after its operands, as in "10 20 m".
function readSheet(page, follow) {
  const marks = [], saved = [];
  let state = { matrix: [1, 0, 0, 1, 0, 0], clip: page.match(/MediaBox \[(.*)\]/)[1].split(" ").map(Number) };
  let points = [], parts = 0, font, size, line, words;

  const forgetPath = () => { [points, parts] = [[], 0]; };
  const mark = (kind, more) => {
    if (points.length > 0) marks.push({ kind, box: boxAround(points), clip: state.clip, color: state.color, ...more });
    forgetPath();
  };

  // The state says where and in what color things are drawn, and what they're cut to.
  const saveState = () => saved.push(state);
  const restoreState = () => { state = saved.pop(); };
  const transform = matrix => { state = { ...state, matrix: within(state.matrix, matrix) }; };
  const setColor = color => { state = { ...state, color }; };
  const useGradient = () => setColor(null);
  const clipToPath = () => { state = { ...state, clip: shared(state.clip, boxAround(points)) }; };

  // A path is built, and then painted or forgotten. Of a curve, only the end is kept.
  const lineTo = numbers => points.push(place(state.matrix, ...numbers.slice(-2)));
  const moveTo = point => { parts++; lineTo(point); };
  const addRectangle = ([x, y, width, height]) => { moveTo([x, y]); lineTo([x + width, y + height]); };
  const fillPath = () => mark("fill", { points: points.length, parts });
  const strokePath = () => mark("stroke", { points: points.length, parts });

  // All the glyphs between a text's beginning and its end make one mark.
  const beginText = () => { words = ""; };
  const endText = () => mark("text", { words: words.trim() });
  const setFont = ([, newSize], [name]) => { [font, size] = [readFont(follow(page, name.slice(1)), follow), newSize]; };
  const placeLine = matrix => { line = matrix; };
  const moveLine = ([x, y]) => { line = within(line, [1, 0, 0, 1, x, y]); };

  // A glyph is four hex digits. Its ink is taken to reach from 0.1 em under the line to 0.7 over it.
  const showGlyphs = (_, [digits]) => {
    const glyphs = digits.match(/\w{4}/g).map(hex => font(parseInt(hex, 16)));
    const [matrix, ems] = [within(state.matrix, line), glyphs.reduce((sum, glyph) => sum + glyph.width, 0)];
    words += glyphs.map(glyph => glyph.letter).join("");
    points.push(place(matrix, 0, -0.1 * size), place(matrix, ems * size, 0.7 * size));
  };

  // Each gets its operands as numbers, and then as they're written. Any other operator is skipped. That
  // includes RG, for a stroke's color, since Chromium sets the same color with rg. A star only changes
  // what counts as inside a path that crosses itself.
  const operators = {
    q: saveState, Q: restoreState, cm: transform, rg: setColor, scn: useGradient, W: clipToPath, "W*": clipToPath,
    m: moveTo, l: lineTo, c: lineTo, re: addRectangle, f: fillPath, "f*": fillPath, S: strokePath, n: forgetPath,
    BT: beginText, ET: endText, Tf: setFont, Tm: placeLine, Td: moveLine, Tj: showGlyphs,
  };

  // The "<<…>>" before a BDC is a note for screen readers. It's one token, or its words could pass for operators.
  let operands = [];
  for (const [token] of streamOf(follow(page, "Contents")).matchAll(/<<.*?>>(?=\s*BDC)|\S+/gs)) {
    if (!/^[a-zA-Z]/.test(token)) { operands.push(token); continue; }
    operators[token]?.(operands.map(Number), operands);
    operands = [];
  }

  return marks;
}

// Prints the page on upright A4, and returns each sheet's marks.
export async function print(page, printBackground) {
  const { data } = await page.tell("Page.printToPDF", { paperWidth: 8.27, paperHeight: 11.69, printBackground });
  const found = Buffer.from(data, "base64").toString("latin1").matchAll(/^(\d+) 0 obj\n(.*?)\nendobj$/gms);
  const objects = new Map([...found].map(([, number, body]) => [number, body]));
  const follow = (object, key) => objects.get(object.match(`/${key} \\[?(\\d+) 0 R`)[1]);
  return [...objects.values()].filter(body => body.startsWith("<</Type /Page\n")).map(body => readSheet(body, follow));
}
