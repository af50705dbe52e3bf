<style>
  @page { size: A4; margin: 16mm; }
  body { font: 12pt/1.4 "Noto Sans", "DejaVu Sans", sans-serif; max-width: 48em; margin: 2em auto; padding: 0 1em; }
  h1 { font-size: 1.6em; }
  h2 { font-size: 1.3em; border-bottom: 2px solid; }
  h3 { font-size: 1.1em; margin: 1.4em 0 0.4em; border-bottom: 1px solid; }
  h2, h3, .label { break-after: avoid; }
  p { margin: 0.3em 0; }
  section { margin-top: 3em; }
  ul, ol { margin: 0.3em 0; }
  ul.papers { list-style: none; padding: 0; }
  li { break-inside: avoid; margin: 0.5em 0; }
  .pair { display: flex; gap: 2em; }
  .pair > span { flex: 1; }
  .about { font-size: 0.9em; }
  .label { font-style: italic; margin-top: 0.6em; }
  .warning { border: 1px solid; padding: 0.1em 0.5em; }
  .owners bdi { display: inline-block; margin-right: 1.2em; }
  @media print {
    body { max-width: none; margin: 0; padding: 0; }
    section { break-before: page; margin-top: 0; }
  }
</style>
