// Prints a tab, and reads the words back from the PDF. It knows only the PDFs that Chromium writes.
import { inflateSync } from "node:zlib";

// Width and height, in millimetres.
export const papers = { A4: [210, 297], A5: [148, 210], Letter: [216, 279], "A4 on its side": [297, 210] };

// A PDF doesn't say where a line wrapped, so texts are compared without their spaces.
export const squeezed = (text) => text.normalize("NFKC").replace(/\s/g, "");

// Returns the squeezed text of each sheet, in the order that it was drawn.
export async function print(tab, paper) {
  const [paperWidth, paperHeight] = papers[paper].map((mm) => mm / 25.4);
  const { data } = await tab.send("Page.printToPDF", { paperWidth, paperHeight });
  const pdf = Buffer.from(data, "base64").toString("latin1");
  const objects = new Map(
    [...pdf.matchAll(/^(\d+) 0 obj\n(.*?)\nendobj$/gms)].map(([, id, body]) => [id, body]));
  const linked = (body, key) => objects.get(body.match(`/${key} (\\d+) 0 R`)[1]);

  return [...objects.values()].filter((body) => /^<<\/Type \/Page\b/.test(body)).map((sheet) => {
    let letters, text = "";
    for (const [, font, glyphs] of stream(linked(sheet, "Contents")).matchAll(/\/(F\d+) \S+ Tf|<(\w+)> Tj/g)) {
      if (font) letters = lettersOf(stream(linked(linked(sheet, font), "ToUnicode")));
      else text += glyphs.match(/.{4}/g).map((glyph) => letters.get(parseInt(glyph, 16))).join("");
    }

    return squeezed(text);
  });
}

function stream(body) {
  return inflateSync(Buffer.from(body.slice(body.indexOf("stream\n") + 7), "latin1")).toString("latin1");
}

// A font's map has lines of `<glyph> <letter>`, and of `<first glyph> <last glyph> <first letter>`.
function lettersOf(map) {
  const letters = new Map();
  for (const [, ...codes] of map.matchAll(/^<(\w{4})>(?: <(\w{4})>)? <(\w{4})>$/gm)) {
    const [first, last, letter] = codes.map((code) => parseInt(code ?? codes[0], 16));
    for (let glyph = first; glyph <= last; glyph++) {
      letters.set(glyph, String.fromCharCode(letter + glyph - first));
    }
  }

  return letters;
}
