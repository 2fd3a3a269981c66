// What a player does to the page, for the scripts to share.

// Makes a first visit, and passes the welcome.
export async function openGame(browser, address = "/") {
  await browser.visit(address);
  await browser.click("Set your first throat");
}

// The list's button shows the open bird's name, and every species' name has this word in it.
export function openList(browser) {
  return browser.click("hummingbird");
}

// Bee no. 1 has to be open, with its first feather outlined.
export async function solveFirstBee(browser) {
  await browser.press("4 ArrowRight 2 ArrowDown 1 ArrowLeft 3 ArrowLeft 5 ArrowDown 4 ArrowRight 2");
  await browser.shows("Every feather is in its place");
}
