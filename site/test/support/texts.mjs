// These run in the page, to get text out of it and in to it.
export function copyText() {
  return new Promise((resolve) => {
    navigator.clipboard.writeText = async (text) => resolve(text);
    const buttons = [...document.querySelectorAll("dialog button")];
    buttons.findLast((button) => button.textContent === "Copy as text").click();
  });
}

export function paste(text) {
  const box = document.querySelector("textarea");
  if (box) box.value = text;
  return box?.dispatchEvent(new Event("input", { bubbles: true }));
}
