#!/usr/bin/env node
// Looks at the page's pixels under a high-contrast theme, dark and light.
import { setTimeout as sleep } from "node:timers/promises";
import { withChromium } from "./chromium.mjs";

const themes = ["dark", "light"];

function expect(holds, fault) {
  if (holds) return;
  console.log(fault);
  process.exitCode = 1;
}

function luminance(color) {
  const [red, green, blue] = color.map(byte => byte / 255).map(it => it <= 0.04045 ? it / 12.92 : ((it + 0.055) / 1.055) ** 2.4);
  return 0.2126 * red + 0.7152 * green + 0.0722 * blue;
}

// WCAG's ratio, which should be 4.5 for words and 3 for shapes.
function contrast(one, other) {
  const [dark, light] = [one, other].map(luminance).sort((a, b) => a - b);
  return (light + 0.05) / (dark + 0.05);
}

function commonest(colors) {
  return [...Map.groupBy(colors, String).values()].reduce((most, next) => next.length > most.length ? next : most)[0];
}

// How well whatever is drawn in a box stands out from the box's main color.
function legibility(colors) {
  const ground = commonest(colors);
  return colors.reduce((best, color) => Math.max(best, contrast(color, ground)), 1);
}

const differ = (one, other) => one.some((byte, at) => Math.abs(byte - other[at]) >= 40);

const grown = ({ left, top, right, bottom }, by) => ({ left: left - by, top: top - by, right: right + by, bottom: bottom + by });

async function colorOf(tab, selector) {
  const [box] = await tab.boxes(selector);
  return commonest((await tab.picture())(box));
}

// Opens a net with dice that come up as given, three to a throw, and then all as fours.
async function deal(open, theme, net, rolls = []) {
  const media = theme ? { "forced-colors": "active", "prefers-color-scheme": theme } : {};
  const tab = await open(`/?net=${net}`, { media });
  await tab.run(rolls => {
    const night = JSON.parse(sessionStorage.night);
    night.game.rolls = night.game.rolls.map((_, at) => rolls[at] ?? 4);
    night.game.hand = night.game.rolls.slice(0, 3);
    sessionStorage.night = JSON.stringify(night);
  }, rolls);
  await tab.reload();
  return tab;
}

// A click that comes too soon after a throw is ignored.
async function endTurn(tab) {
  const turnsDone = () => tab.run(() => JSON.parse(sessionStorage.night).game.turns_done);
  const before = await turnsDone();
  for (let tries = 0; await turnsDone() === before; tries++) {
    if (tries === 100) throw new Error("the turn doesn't end");
    await tab.click("#end-turn");
    await sleep(100);
  }
}

// Counts the outlines that a line across a tag meets, just below the tops of its slots.
async function slotsSeen(tab, strand) {
  const [[tag], [slots]] = [await tab.boxes(`#strand-${strand}`), await tab.boxes(`#strand-${strand} .slots`)];
  const picture = await tab.picture(), ground = commonest(picture(tag));
  const line = picture({ ...grown(slots, 2), top: slots.top - 1, bottom: slots.top + 2 });
  const width = line.length / 3;
  const isInked = x => x >= 0 && [0, 1, 2].some(row => contrast(line[row * width + x], ground) >= 3);
  return Array.from({ length: width }, (_, x) => isInked(x) && !isInked(x - 1)).filter(Boolean).length;
}

async function tagsShowTheirSlotsAndGlow(open, theme) {
  const tab = await deal(open, theme, "great-7-trapper", [6]);
  expect(await slotsSeen(tab, 2) === 3, `${theme}: "sum 5" doesn't show three slots`);
  expect(await slotsSeen(tab, 21) === 2, `${theme}: "sum 7" doesn't show two slots`);
  await tab.click("#die-0");
  const unfit = await colorOf(tab, "#strand-2");
  expect(differ(await colorOf(tab, "#strand-21"), unfit), `${theme}: "sum 7" doesn't stand out as taking a 6`);
  expect(differ(await colorOf(tab, "#strand-0"), unfit), `${theme}: strand 0 doesn't look tarred`);
  const [eyed] = await tab.boxes("#strand-9");
  const rim = (await tab.picture())({ ...grown(eyed, -10), top: eyed.top - 2, bottom: eyed.top });
  expect(differ(commonest(rim), await colorOf(tab, "#strand-9")), `${theme}: strand 9 has no rim`);
}

async function theEndingShowsTheChosenCut(open, theme) {
  const tab = await deal(open, theme, "great-7");
  for (let turn = 0; turn < 10; turn++) await endTurn(tab);
  const picture = await tab.picture();
  for (const box of await tab.boxes(".cut small, .cut strong, .cut > :first-child")) {
    expect(legibility(picture(box)) >= 4.5, `${theme}: a cut's words can't be read`);
  }

  expect(differ(await colorOf(tab, "#cut-cheapest"), await colorOf(tab, "#cut-yours")), `${theme}: neither cut looks chosen`);
  const tags = (await tab.boxes(".tag")).map(box => commonest(picture(box)));
  const standingOut = [...tags.keys()].filter(strand => differ(tags[strand], tags[2]));
  expect(`${standingOut}` === "0,1,9,12,18,22", `${theme}: the tags that stand out are [${standingOut}]`);
}

await withChromium(process.env.SITE, async open => {
  for (const theme of themes) {
    await tagsShowTheirSlotsAndGlow(open, theme);
    await theEndingShowsTheChosenCut(open, theme);
  }
});
