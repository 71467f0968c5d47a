// Looks for faults in the layout. Each function is run in the page, by `tab.run`.

// Looks for labels and comments that overlap something or leave the paper.
export function faultsOfWords(font) {
  useFont(font, document.querySelector(".score"));
  const [paper] = boxesOf(".score");
  const drawn = boxesOf(".bracket, .note span");
  const faults = [];
  for (const words of boxesOf(".score span:not(.note span), .credit, .comment > *")) {
    const text = words.element.textContent;
    if (!isInside(words, paper)) faults.push(`“${text}” is off the paper`);
    if (drawn.some((other) => overlap(words, other))) faults.push(`“${text}” overlaps something`);
    drawn.push(words);
  }

  const labeled = ".score > .staff .bracket:not(.role-motif)";
  const labels = boxesOf(`${labeled} span`).length;
  const isFinale = document.querySelector(".bracket.role-borrowed").textContent.startsWith("exchange");
  const hasOneEcho = /” \d steps? lower/.test(document.querySelector(".comment").textContent);
  const fewest = isFinale ? 2 : hasOneEcho ? 3 : 4;
  if (labels < fewest || labels !== boxesOf(labeled).length) faults.push("a label is missing");
  return faults;
}

// Looks for whatever is out of sight in a window that's wider than it's tall.
export function faultsOfSight(font) {
  useFont(font);
  finishAnimations();
  const screen = new DOMRect(0, 0, innerWidth, innerHeight);
  const [stage, paper] = boxesOf(".stage, .score");
  const onStage = [".figure"];
  const onPaper = [".note span", ".bracket span", ".home-line span", ".bar-line span"];
  onPaper.push(".credit", ".credit span");

  // Where the stage has moved aside, the words that moved with it have to fit too.
  if (stage.right <= paper.left) {
    onStage.push("h1", ".remark");
    onPaper.push(".comment > *");
  }

  const faults = [];
  const drawn = boxesOf(".bracket");
  if (!drawn.every((bracket) => isInside(bracket, screen))) faults.push("a bracket is out of sight");
  const frames = [[screen, [".piano-key", ".invitation"]], [stage, onStage], [paper, onPaper]];
  for (const [frame, selectors] of frames) {
    for (const box of selectors.flatMap(boxesOf)) {
      if (!isInside(box, screen) || !isInside(box, frame)) faults.push(`${box.selector} is cut off`);
      const covered = drawn.find((other) => overlap(box, other));
      if (covered) faults.push(`${box.selector} overlaps ${covered.selector}`);
      drawn.push(box);
    }
  }

  const keys = boxesOf(".piano-key").filter((key) => key.width >= 44 && key.height >= 44);
  const figures = boxesOf(".figure").filter((figure) => figure.height >= 40);
  if (keys.length !== 8) faults.push("a key is too small");
  if (!boxesOf(".piano-key > *").every((mark) => keys.some((key) => isInside(mark, key)))) {
    faults.push("a key's marks don't fit on it");
  }
  if (anyOverlap(boxesOf(".piano-key > *"))) faults.push("a key's marks overlap");
  if (figures.length !== 2) faults.push("a figure is too small");
  return faults;
}
