// Prints a tab, and reads the words back from the PDF. It knows only the PDFs that Chromium writes.
import { inflateSync } from "node:zlib";

// Width and height, in millimetres.
export const papers = { A4: [210, 297], A5: [148, 210], Letter: [216, 279], "A4 on its side": [297, 210] };

// A PDF doesn't say where a line wrapped, so texts are compared without their spaces.
export const squeezed = (text) => text.normalize("NFKC").replace(/\s/g, "");

// Returns the squeezed text of each sheet, in the order that it was drawn.
export async function print(tab, paper) {
  const [paperWidth, paperHeight] = papers[paper].map((mm) => mm / 25.4);
  const { data } = await tab.send("Page.printToPDF", { paperWidth, paperHeight });
  const pdf = Buffer.from(data, "base64").toString("latin1");
  const objects = new Map(
    [...pdf.matchAll(/^(\d+) 0 obj\n(.*?)\nendobj$/gms)].map(([, id, body]) => [id, body]));
  const linked = (body, key) => objects.get(body.match(`/${key} (\\d+) 0 R`)[1]);

  return [...objects.values()].filter((body) => /^<<\/Type \/Page\b/.test(body)).map((sheet) => {
    const fonts = {};
    const font = (name) => fonts[name] ??= lettersOf(stream(linked(linked(sheet, name), "ToUnicode")));
    return squeezed(legibleText(stream(linked(sheet, "Contents")), font));
  });
}

// Follows a sheet's drawing, and leaves out the letters that something was then painted over.
function legibleText(drawing, font) {
  const saved = [];
  let place = (x, y) => [x, y], letters, pen, path = [], written = [];
  for (const line of drawing.split("\n")) {
    const words = line.split(" "), [a, b, c, d, e, f] = words.map(Number), outer = place;
    switch (words.at(-1)) {
      case "q": saved.push(place); break;
      case "Q": place = saved.pop(); break;
      case "cm": place = (x, y) => outer(a * x + c * y + e, b * x + d * y + f); break;
      case "Tf": letters = font(words[0].slice(1)); break;
      case "Tm": pen = place(e, f); break;
      case "Tj":
        for (const glyph of words.at(-2).match(/\w{4}/g)) {
          written.push({ pen, letter: letters.get(parseInt(glyph, 16)) });
        }
        break;
      case "m": case "l": path.push(place(a, b)); break;
      case "re": path.push(place(a, b), place(a + c, b + d)); break;
      case "f": written = written.filter((it) => !surrounds(path, it.pen)); // Falls through.
      case "f*": case "n": case "S": path = [];
    }
  }

  return written.map((it) => it.letter).join("");
}

function surrounds(corners, point) {
  return point.every((at, axis) => corners.some((it) => it[axis] < at) && corners.some((it) => it[axis] > at));
}

// The squeezed text of each row of a table or a list that one sheet has room for.
export async function rowsThatFit(tab, paper) {
  const margins = 20;
  const [width, height] = papers[paper].map((mm) => Math.floor((mm - margins) / 25.4 * 96));
  await tab.resize(width, height);
  await tab.send("Emulation.setEmulatedMedia", { media: "print" });
  await tab.run(() => dispatchEvent(new Event("beforeprint")));
  await tab.drawn();
  const rows = await tab.run(() => [...document.querySelectorAll("tbody tr, li")]
    .filter((row) => row.offsetHeight + (row.closest("table")?.tHead.offsetHeight ?? 0) < innerHeight)
    .map((row) => row.innerText));
  await tab.run(() => dispatchEvent(new Event("afterprint")));
  await tab.send("Emulation.setEmulatedMedia", { media: "" });
  return rows.map(squeezed);
}

function stream(body) {
  return inflateSync(Buffer.from(body.slice(body.indexOf("stream\n") + 7), "latin1")).toString("latin1");
}

// A font's map has lines of `<glyph> <letter>`, and of `<first glyph> <last glyph> <first letter>`.
function lettersOf(map) {
  const letters = new Map();
  for (const [, ...codes] of map.matchAll(/^<(\w{4})>(?: <(\w{4})>)? <(\w{4})>$/gm)) {
    const [first, last, letter] = codes.map((code) => parseInt(code ?? codes[0], 16));
    for (let glyph = first; glyph <= last; glyph++) {
      letters.set(glyph, String.fromCharCode(letter + glyph - first));
    }
  }

  return letters;
}
