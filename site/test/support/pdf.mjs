// Reads what's drawn on each sheet of a PDF. It knows only as much of the format as Chromium writes,
// and leaves out pictures and see-through groups.
import zlib from "node:zlib";

// A box is [left, bottom, right, top], in points.
const boxAround = points => [Math.min, Math.max].flatMap(pick =>
  [0, 1].map(axis => points.reduce((best, point) => pick(best, point[axis]), points[0][axis])));
const shared = (a, b) => a.map((edge, side) => (side < 2 ? Math.max : Math.min)(edge, b[side]));
export const sizeOf = ([left, bottom, right, top]) => ({ width: right - left, height: top - bottom });

// These two allow half a point, since boxes that only touch may be rounded into each other.
export const overlap = (a, b) => Object.values(sizeOf(shared(a, b))).every(length => length > 0.5);
export const contains = (outer, inner) =>
  shared(outer, inner).every((edge, side) => Math.abs(edge - inner[side]) < 0.5);

const place = ([a, b, c, d, e, f], x, y) => [a * x + c * y + e, b * x + d * y + f];
const within = (outer, [a, b, c, d, e, f]) =>
  [...place([...outer.slice(0, 4), 0, 0], a, b), ...place([...outer.slice(0, 4), 0, 0], c, d), ...place(outer, e, f)];

function streamOf(object) {
  const packed = object.slice(object.indexOf("stream\n") + 7, object.lastIndexOf("\nendstream"));
  return zlib.inflateSync(Buffer.from(packed, "latin1")).toString("latin1");
}

// Each glyph's letters, and its width in ems.
function readFont(font, follow) {
  const [letters, widths] = [new Map(), new Map()];
  const entries = /^<(\w+)> (?:<(\w+)> )?<(\w+)>$/gm;
  for (const [, first, last = first, code] of streamOf(follow(font, "ToUnicode")).split("endcodespacerange")[1].matchAll(entries)) {
    const [from, to, ...units] = [first, last, ...code.match(/..../g)].map(hex => parseInt(hex, 16));
    for (let glyph = from; glyph <= to; glyph++) {
      letters.set(glyph, String.fromCharCode(...units.map(unit => unit + glyph - from)));
    }
  }

  const face = follow(font, "DescendantFonts");
  const listed = face.match(/\/W \[(.*)\]/)?.[1] ?? "";
  for (const [, first, each, last, all] of listed.matchAll(/(\d+) (?:\[(.*?)\]|(\d+) ([\d.]+))/g)) {
    const run = each?.split(" ") ?? Array(last - first + 1).fill(all);
    run.forEach((width, index) => widths.set(Number(first) + index, width / 1000));
  }

  const usual = (face.match(/\/DW ([\d.]+)/)?.[1] ?? 1000) / 1000;
  return glyph => ({ letter: letters.get(glyph) ?? "", width: widths.get(glyph) ?? usual });
}

// Returns the marks in the order that they're drawn. Each has a `kind` of text, fill or stroke, its
// `box`, the `clip` that it's cut to, and its `color`, which is null for a gradient. Text has its
// `words`, and the others have their numbers of `points` and of separate `parts`.
function readSheet(page, follow) {
  const marks = [], saved = [];
  let state = { matrix: [1, 0, 0, 1, 0, 0], clip: page.match(/MediaBox \[(.*)\]/)[1].split(" ").map(Number) };
  let operands = [], points = [], parts = 0, font, size, line, words;
  const mark = (kind, more) => {
    if (points.length > 0) marks.push({ kind, box: boxAround(points), clip: state.clip, color: state.color, ...more });
    [points, parts] = [[], 0];
  };

  for (const [token] of streamOf(follow(page, "Contents")).matchAll(/<<.*?>>(?=\s*BDC)|\S+/gs)) {
    if (!/^[a-zA-Z]/.test(token)) { operands.push(token); continue; }
    const numbers = operands.map(Number), [x, y, width, height] = numbers;
    if (token === "q") saved.push(state);
    if (token === "Q") state = saved.pop();
    if (token === "cm") state = { ...state, matrix: within(state.matrix, numbers) };
    if (token === "rg") state = { ...state, color: numbers };
    if (token === "scn") state = { ...state, color: null };
    if (token === "m" || token === "re") parts++;
    if (["m", "l", "c"].includes(token)) points.push(place(state.matrix, ...numbers.slice(-2)));
    if (token === "re") points.push(place(state.matrix, x, y), place(state.matrix, x + width, y + height));
    if (token === "W" || token === "W*") state = { ...state, clip: shared(state.clip, boxAround(points)) };
    if (token === "n") [points, parts] = [[], 0];
    if (["f", "f*", "S"].includes(token)) mark(token === "S" ? "stroke" : "fill", { points: points.length, parts });
    if (token === "BT") words = "";
    if (token === "Tf") [font, size] = [readFont(follow(page, operands[0].slice(1)), follow), y];
    if (token === "Tm") line = numbers;
    if (token === "Td") line = within(line, [1, 0, 0, 1, x, y]);
    if (token === "ET") mark("text", { words: words.trim() });
    if (token === "Tj") {
      const glyphs = operands[0].match(/\w{4}/g).map(hex => font(parseInt(hex, 16)));
      const [matrix, ems] = [within(state.matrix, line), glyphs.reduce((sum, glyph) => sum + glyph.width, 0)];
      words += glyphs.map(glyph => glyph.letter).join("");
      points.push(place(matrix, 0, -0.1 * size), place(matrix, ems * size, 0.7 * size));
    }

    operands = [];
  }

  return marks;
}

// Prints the page on upright A4, and returns each sheet's marks.
export async function print(page, printBackground) {
  const { data } = await page.tell("Page.printToPDF", { paperWidth: 8.27, paperHeight: 11.69, printBackground });
  const found = Buffer.from(data, "base64").toString("latin1").matchAll(/^(\d+) 0 obj\n(.*?)\nendobj$/gms);
  const objects = new Map([...found].map(([, number, body]) => [number, body]));
  const follow = (object, key) => objects.get(object.match(`/${key} \\[?(\\d+) 0 R`)[1]);
  return [...objects.values()].filter(body => body.startsWith("<</Type /Page\n")).map(body => readSheet(body, follow));
}
