#!/usr/bin/env node
// Looks at the page's pixels under a high-contrast theme, dark and light.
import { readFileSync, readdirSync } from "node:fs";
import { setTimeout as sleep } from "node:timers/promises";
import { withChromium } from "./chromium.mjs";

const themes = ["dark", "light"];

function expect(holds, fault) {
  if (holds) return;
  console.log(fault);
  process.exitCode = 1;
}

function luminance(color) {
  const [red, green, blue] = color.map(byte => byte / 255).map(it => it <= 0.04045 ? it / 12.92 : ((it + 0.055) / 1.055) ** 2.4);
  return 0.2126 * red + 0.7152 * green + 0.0722 * blue;
}

// WCAG's ratio, which should be 4.5 for words and 3 for shapes.
function contrast(one, other) {
  const [dark, light] = [one, other].map(luminance).sort((a, b) => a - b);
  return (light + 0.05) / (dark + 0.05);
}

function commonest(colors) {
  return [...Map.groupBy(colors, String).values()].reduce((most, next) => next.length > most.length ? next : most)[0];
}

// How well whatever is drawn in a box stands out from the box's main color.
function legibility(colors) {
  const ground = commonest(colors);
  return colors.reduce((best, color) => Math.max(best, contrast(color, ground)), 1);
}

const differ = (one, other) => one.some((byte, at) => Math.abs(byte - other[at]) >= 40);

const grown = ({ left, top, right, bottom }, by) => ({ left: left - by, top: top - by, right: right + by, bottom: bottom + by });

async function colorOf(tab, selector) {
  const [box] = await tab.boxes(selector);
  return commonest((await tab.picture())(box));
}

// Opens a net with dice that come up as given, three to a throw, and then all as fours.
async function deal(open, theme, net, rolls = []) {
  const media = theme ? { "forced-colors": "active", "prefers-color-scheme": theme } : {};
  const tab = await open(`/?net=${net}`, media);
  await tab.run(rolls => {
    const night = JSON.parse(sessionStorage.night);
    night.game.rolls = night.game.rolls.map((_, at) => rolls[at] ?? 4);
    night.game.hand = night.game.rolls.slice(0, 3);
    sessionStorage.night = JSON.stringify(night);
  }, rolls);
  await tab.reload();
  return tab;
}

// A click that comes too soon after a throw is ignored.
async function endTurn(tab) {
  const turnsDone = () => tab.run(() => JSON.parse(sessionStorage.night).game.turns_done);
  const before = await turnsDone();
  for (let tries = 0; await turnsDone() === before; tries++) {
    if (tries === 100) throw new Error("the turn doesn't end");
    await tab.click("#end-turn");
    await sleep(100);
  }
}

// Counts the outlines that a line across a tag meets, just below the tops of its slots.
async function slotsSeen(tab, strand) {
  const [[tag], [slots]] = [await tab.boxes(`#strand-${strand}`), await tab.boxes(`#strand-${strand} .slots`)];
  const picture = await tab.picture(), ground = commonest(picture(tag));
  const line = picture({ ...grown(slots, 2), top: slots.top - 1, bottom: slots.top + 2 });
  const width = line.length / 3;
  const isInked = x => x >= 0 && [0, 1, 2].some(row => contrast(line[row * width + x], ground) >= 3);
  return Array.from({ length: width }, (_, x) => isInked(x) && !isInked(x - 1)).filter(Boolean).length;
}

async function tagsShowTheirSlotsAndGlow(open, theme) {
  const tab = await deal(open, theme, "great-7-trapper", [6]);
  expect(await slotsSeen(tab, 2) === 3, `${theme}: "sum 5" doesn't show three slots`);
  expect(await slotsSeen(tab, 21) === 2, `${theme}: "sum 7" doesn't show two slots`);
  await tab.click("#die-0");
  const unfit = await colorOf(tab, "#strand-2");
  expect(differ(await colorOf(tab, "#strand-21"), unfit), `${theme}: "sum 7" doesn't stand out as taking a 6`);
  expect(differ(await colorOf(tab, "#strand-0"), unfit), `${theme}: strand 0 doesn't look tarred`);
  const [eyed] = await tab.boxes("#strand-9");
  const rim = (await tab.picture())({ ...grown(eyed, -10), top: eyed.top - 2, bottom: eyed.top });
  expect(differ(commonest(rim), await colorOf(tab, "#strand-9")), `${theme}: strand 9 has no rim`);
}

async function theEndingShowsTheChosenCut(open, theme) {
  const tab = await deal(open, theme, "great-7");
  for (let turn = 0; turn < 10; turn++) await endTurn(tab);
  const picture = await tab.picture();
  for (const box of await tab.boxes(".cut small, .cut strong, .cut > :first-child")) {
    expect(legibility(picture(box)) >= 4.5, `${theme}: a cut's words can't be read`);
  }

  expect(differ(await colorOf(tab, "#cut-cheapest"), await colorOf(tab, "#cut-yours")), `${theme}: neither cut looks chosen`);
  const tags = (await tab.boxes(".tag")).map(box => commonest(picture(box)));
  const standingOut = [...tags.keys()].filter(strand => differ(tags[strand], tags[2]));
  expect(`${standingOut}` === "0,1,9,12,18,22", `${theme}: the tags that stand out are [${standingOut}]`);
}

// Every state that a view shows by a class, and those that it shows by an attribute.
const marks = [
  ...new Set(
    readdirSync("site/src", { recursive: true })
      .filter(name => name.endsWith(".stet"))
      .flatMap(name => readFileSync(`site/src/${name}`, "utf8").match(/(?<=\bclass)\.[\w-]+(?==)/g) ?? []),
  ),
  '[aria-pressed="true"]',
  "[disabled]",
];

async function bite(tab, place, strand) {
  await tab.click(`#die-${place}`);
  await tab.click(`#strand-${strand}`);
}

// Between them, these have to show every mark.
const scenes = {
  async "holding a die"(open, theme) {
    const tab = await deal(open, theme, "great-7-trapper", [6, 1, 2]);
    await tab.click("#strand-4");
    await bite(tab, 0, 5);
    await tab.click("#die-1");
    return tab;
  },
  async "dragging a die"(open, theme) {
    const tab = await deal(open, theme, "great-690", [6, 1, 2]);
    await tab.click("#die-0");
    await tab.startDrag("#die-0", ".fits:not(.slack)");
    return tab;
  },
  async "after both bites"(open, theme) {
    const tab = await deal(open, theme, "great-7", [6, 1, 2]);
    await bite(tab, 0, 21);
    await bite(tab, 1, 2);
    return tab;
  },
  async "after a win"(open, theme) {
    const turns = [[1, 1, 0, 0], [1, 2, 0, 1], [2, 2, 1, 9], [2, 5, 9, 12], [5, 5, 12, 12], [1, 1, 18, 18], [1, 1, 18, 22], [2, 3, 22, 22]];
    const tab = await deal(open, theme, "great-7", turns.flatMap(([first, second]) => [first, second, 4]));
    for (const [turn, [, , ...strands]] of turns.entries()) {
      if (turn > 0) await endTurn(tab);
      for (const [place, strand] of strands.entries()) await bite(tab, place, strand);
    }

    await tab.waitFor(".again .primary:enabled");
    return tab;
  },
  async "in the rules"(open, theme) {
    const tab = await deal(open, theme, "great-7");
    await tab.click(".toolbar button:nth-child(1)");
    return tab;
  },
  async "in New net"(open, theme) {
    const tab = await deal(open, theme, "great-7");
    await tab.click(".toolbar button:nth-child(2)");
    return tab;
  },
};

// For each sort of element that has a mark, how many pixels change when the mark is taken off.
async function markSizes(tab) {
  const names = await tab.run(marks => {
    window.marked = new Map();
    for (const mark of marks) {
      for (const element of (document.querySelector("dialog[open]") ?? document).querySelectorAll(mark)) {
        const pressed = element.closest('[aria-pressed="true"]') ? ", pressed" : "";
        marked.set(`${mark} on <${element.localName} class="${element.classList}">${pressed}`, { element, mark });
      }
    }

    return [...marked.keys()];
  }, marks);

  const before = await tab.picture(), sizes = new Map();
  for (const name of names) {
    const box = await tab.run(name => {
      const { element, mark } = marked.get(name), box = element.getBoundingClientRect().toJSON();
      const attribute = mark.startsWith(".") ? "class" : mark.match(/[\w-]+/)[0], value = element.getAttribute(attribute);
      window.putBack = () => element.setAttribute(attribute, value);
      if (mark.startsWith(".")) element.classList.remove(mark.slice(1));
      else element.removeAttribute(attribute);
      return box;
    }, name);
    const [was, is] = [before, await tab.picture()].map(picture => picture(grown(box, 12)));
    sizes.set(name, was.filter((color, at) => differ(color, is[at])).length);
    await tab.run(() => putBack());
  }

  return sizes;
}

// Each line of words that's in view and isn't on a disabled button, and each die and empty slot.
function thingsToRead(tab) {
  return tab.run(() => {
    const top = document.querySelector("dialog[open]") ?? document.body, found = [];
    const walker = document.createTreeWalker(top, NodeFilter.SHOW_TEXT), range = new Range();
    while (walker.nextNode()) {
      const { data, parentElement } = walker.currentNode;
      if (!data.trim() || parentElement.closest(":disabled, .sr-only") || !parentElement.checkVisibility()) continue;
      range.selectNode(walker.currentNode);
      for (const box of range.getClientRects()) found.push({ name: `"${data}"`, box: box.toJSON(), least: 4.5 });
    }

    for (const element of top.querySelectorAll(".slot, .rolled:enabled, .dice span")) {
      found.push({ name: `a shape in ${element.closest("[id]")?.id ?? "a dialog"}`, box: element.getBoundingClientRect().toJSON(), least: 3 });
    }

    const dragged = document.querySelector(".dragging");
    return found.filter(({ box }) => box.bottom < top.getBoundingClientRect().bottom && box.width > 2
      && !document.elementsFromPoint(box.x + box.width / 2, box.y + box.height / 2).includes(dragged));
  });
}

async function whatShowsWithoutTheThemeShowsWithIt(open) {
  const unseen = new Set(marks);
  for (const [scene, setUp] of Object.entries(scenes)) {
    // One mark can hide another, and then only a few stray pixels change.
    const usual = [...await markSizes(await setUp(open, undefined))].filter(([, size]) => size >= 20);
    for (const [name] of usual) unseen.delete(name.split(" ")[0]);
    for (const theme of themes) {
      const tab = await setUp(open, theme), picture = await tab.picture();
      for (const { name, box, least } of await thingsToRead(tab)) {
        expect(legibility(picture(box)) >= least, `${theme}, ${scene}: ${name} can't be made out`);
      }

      const sizes = await markSizes(tab);
      for (const [name, size] of usual) {
        expect(sizes.get(name) >= size / 4, `${theme}, ${scene}: ${name} changes ${sizes.get(name)} pixels, and usually ${size}`);
      }
    }
  }

  expect(unseen.size === 0, `no scene shows ${[...unseen]}`);
}

// Most of the time goes on waiting for frames and throws, so these share it.
await Promise.all([
  withChromium(process.env.SITE, whatShowsWithoutTheThemeShowsWithIt),
  withChromium(process.env.SITE, async open => {
    for (const theme of themes) {
      await tagsShowTheirSlotsAndGlow(open, theme);
      await theEndingShowsTheChosenCut(open, theme);
    }
  }),
]);
