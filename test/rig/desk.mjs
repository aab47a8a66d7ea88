// This runs in the page, before it loads. It keeps what's downloaded, and leaves the clock alone.
export function installDesk(score) {
  localStorage.clear();
  if (score) localStorage.setItem("score", JSON.stringify(score));

  const createObjectURL = URL.createObjectURL;
  URL.createObjectURL = (file) => {
    desk.downloads.push(file);
    return createObjectURL(file);
  };
  HTMLAnchorElement.prototype.click = () => {};

  window.desk = {
    downloads: [],
    status: () => document.querySelector(".export .controls p")?.textContent ?? "",
    pause: (ms) => new Promise((done) => setTimeout(done, ms)),

    async until(find) {
      while (!find()) await desk.pause(10);
      return find();
    },

    async click(label) {
      const isIt = (one) => (one.ariaLabel ?? one.textContent.trim()).startsWith(label);
      (await desk.until(() => [...document.querySelectorAll("button")].find(isIt))).click();
      await new Promise(requestAnimationFrame);
    },

    async startExport() {
      await desk.click("Export");
      await desk.click("Download for a game");
    },

    async outcome() {
      await desk.until(() => !desk.status().endsWith("clips done"));
      return { status: desk.status(), downloads: desk.downloads.length };
    },
  };
}
