// Presses a button by its default action in the accessibility tree, as a screen reader does.
async function pressButton(name) {
  const desktop = await new Promise((resolve) => chrome.automation.getDesktop(resolve));
  const title = "Rope Left in the Bags";
  const page = desktop.find({ role: "rootWebArea", attributes: { name: title } });
  const button = page?.find({ role: "button", attributes: { name } });
  if (!button || button.restriction === "disabled") return false;
  button.doDefault();
  return true;
}
