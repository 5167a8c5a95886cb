// Measures what can be seen, by taking a picture of the page with it and another without it.

// WCAG's least contrast for an icon or a control's state.
const leastContrast = 3;

export function boxesOf(tab, selector) {
  return tab.run(selector => [...document.querySelectorAll(selector)].map(it => ({
    ...it.getBoundingClientRect().toJSON(),
    name: it.closest("button")?.ariaLabel ?? (it.closest("button") ?? it).textContent,
  })), selector);
}

// Gives each match of `selector` this value for an attribute, or none if it's null, while it takes
// the second picture. Returns the area of each box, in CSS pixels, that plainly changed.
export async function areasChanged(tab, boxes, selector, attribute, value) {
  const picture = async () => (await tab.send("Page.captureScreenshot", { optimizeForSpeed: true })).data;
  const setAll = async values => {
    const earlier = await tab.run((selector, attribute, values) => {
      window.changed ??= [...document.querySelectorAll(selector)];
      return changed.map((element, index) => {
        const [was, value] = [element.getAttribute(attribute), Array.isArray(values) ? values[index] : values];
        if (value === null) element.removeAttribute(attribute); else element.setAttribute(attribute, value);
        return was;
      });
    }, selector, attribute, values);
    await tab.settle();
    return earlier;
  };

  const before = await picture();
  const earlier = await setAll(value);
  const after = await picture();
  await setAll(earlier);
  await tab.run(() => { delete window.changed; });
  return tab.run(compare, [before, after], boxes, leastContrast);
}

// The area of each box that plainly shows some match of `selector`.
export async function areasInked(tab, boxes, selector) {
  await addStyle(tab, "[data-unseen] { opacity: 0 !important; }");
  return areasChanged(tab, boxes, selector, "data-unseen", "");
}

export async function addStyle(tab, rule) {
  await tab.run(rule => {
    const sheet = new CSSStyleSheet();
    sheet.replaceSync(rule);
    document.adoptedStyleSheets.push(sheet);
  }, rule);
  await tab.settle();
}

// This runs in the page, which can decode a PNG.
async function compare(pngs, boxes, leastContrast) {
  const pens = await Promise.all(pngs.map(async png => {
    const bitmap = await createImageBitmap(new Blob([Uint8Array.from(atob(png), it => it.charCodeAt(0))]));
    const pen = new OffscreenCanvas(bitmap.width, bitmap.height).getContext("2d", { willReadFrequently: true });
    pen.drawImage(bitmap, 0, 0);
    return pen;
  }));
  const linear = byte => byte <= 10 ? byte / 255 / 12.92 : ((byte / 255 + 0.055) / 1.055) ** 2.4;
  const luminance = (bytes, at) =>
    0.2126 * linear(bytes[at]) + 0.7152 * linear(bytes[at + 1]) + 0.0722 * linear(bytes[at + 2]);

  return boxes.map(({ x, y, width, height }) => {
    const rect = [x, y, width, height].map(it => Math.round(it * devicePixelRatio));
    const [one, other] = pens.map(pen => pen.getImageData(...rect).data);
    let count = 0;
    for (let at = 0; at < one.length; at += 4) {
      const ratio = (luminance(one, at) + 0.05) / (luminance(other, at) + 0.05);
      if (Math.max(ratio, 1 / ratio) >= leastContrast) count += 1;
    }
    return count / devicePixelRatio ** 2;
  });
}
