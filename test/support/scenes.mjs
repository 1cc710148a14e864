// Ways to bring the game to a given state.
import { drawn } from "./browser.mjs";

// A mine's entry in the save, with these strengths of an empty cart.
export const shoves = (...strengths) => ({ shoves: strengths.map((strength) => ({ strength, ballast: "empty" })) });

export const waitFor = (tab, shown) => tab.run(`const start = performance.now(); ${drawn(shown, "start")}`);

export async function open(tab, save, address = "/") {
  await tab.visit("/");
  await tab.run(`localStorage.clear(); localStorage.muted = true; localStorage.progress = '${JSON.stringify(save)}';`);
  await tab.visit(address);
  await waitFor(tab, ".chamber");
}

export const click = (tab, target, shown = ".game") =>
  tab.run(`const start = performance.now(); document.querySelector("${target}").click(); ${drawn(shown, "start")}`);

const twelve = [
  "first_shift", "long_drop", "pay_dirt", "dead_weight", "crooked_seam", "canary_leap",
  "fools_gold", "tinkers_knot", "bat_hollow", "old_workings", "needles_eye", "mother_lode",
];

const everyLaunch = ["empty", "sand", "iron"].flatMap((ballast) =>
  Array.from({ length: 60 }, (_, i) => ({ strength: i + 1, ballast })));
const allWon = Object.fromEntries(twelve.map((name) => [name, { best: 15 }]));
const allPlayed = { ...allWon, "L-49": { shoves: everyLaunch, best: 14, first: 22 }, "S-1": shoves(30) };

async function enter(tab, attempts, mine) {
  await open(tab, { attempts });
  await click(tab, ".level", ".mine");
  await click(tab, `.mine-${mine}`, ".chamber");
}

// Between them, these show every kind of words that the game has. Each returns the selector of the
// part that's in front.
export const scenes = {
  async "the start"(tab) {
    await open(tab, {});
    return ".game";
  },
  async "a hint"(tab) {
    await open(tab, { attempts: { first_shift: shoves(10, 24, 1, 19, 30) } });
    await waitFor(tab, ".hint");
    return ".game";
  },
  async "a win"(tab) {
    await enter(tab, { old_workings: { shoves: everyLaunch, best: 30 } }, "old_workings");
    return ".game";
  },
  async "the ending"(tab) {
    await enter(tab, { ...allWon, mother_lode: { shoves: everyLaunch, best: 30 } }, "mother_lode");
    return ".game";
  },
  async "a wild mine"(tab) {
    await open(tab, { attempts: { "L-49": { best: 14, first: 22 } } }, "/?mine=L-49");
    return ".game";
  },
  async "a wild mine's win"(tab) {
    await open(tab, { attempts: allPlayed }, "/?mine=L-49");
    return ".game";
  },
  async "all three messages"(tab) {
    await open(tab, { attempts: { long_drop: null }, note: 1 }, "/?mine=L-0");
    await waitFor(tab, ".bad-link");
    return ".game";
  },
  async "the list of mines"(tab) {
    await open(tab, { attempts: allPlayed });
    await click(tab, ".level", ".mine");
    await click(tab, "dialog form button", "[aria-invalid=true]");
    return "dialog";
  },
  async "the help"(tab) {
    await open(tab, {});
    await click(tab, "[aria-label=Help]", ".legend");
    return "dialog";
  },
  async "starting over"(tab) {
    await open(tab, { attempts: { "S-1": shoves(30) } }, "/?mine=S-1");
    await click(tab, "[aria-label='Start over']", "dialog");
    return "dialog";
  },
  async "a link that's copied"(tab) {
    await open(tab, {}, "/?mine=S-1");
    await tab.run("navigator.clipboard.writeText = async () => {};");

    // Long timers are dropped, so that the toast stays while it's measured.
    await tab.run("const set = setTimeout; window.setTimeout = (call, ms) => ms > 2000 || set(call, ms);");
    await click(tab, "[aria-label=Share]", ".toast");
    return ".toast";
  },
  async "a link to copy by hand"(tab) {
    await open(tab, {}, "/?mine=S-1");
    await tab.run("navigator.clipboard.writeText = () => Promise.reject(new Error()); document.execCommand = () => false;");
    await click(tab, "[aria-label=Share]", "textarea");
    return "dialog";
  },
};
