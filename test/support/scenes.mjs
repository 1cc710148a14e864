// Ways to bring the game to a given state.
import { drawn } from "./browser.mjs";

// A mine's entry in the save, with these strengths of an empty cart.
export const shoves = (...strengths) => ({ shoves: strengths.map((strength) => ({ strength, ballast: "empty" })) });

export async function open(tab, save, address = "/") {
  await tab.visit("/");
  await tab.run(`localStorage.clear(); localStorage.muted = true; localStorage.progress = '${JSON.stringify(save)}';`);
  await tab.visit(address);
  await tab.run(drawn(".chamber", 0));
}

export const click = (tab, target, shown = ".game") =>
  tab.run(`const start = performance.now(); document.querySelector("${target}").click(); ${drawn(shown, "start")}`);
