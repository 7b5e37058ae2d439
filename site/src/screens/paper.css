.paper { display: grid; grid-template-columns: minmax(0, 1fr); gap: 1.5em; color: #111; line-height: 1.4 }
.paper.large-print { font-size: 1.35rem }
.paper :is(h1, h2, h3, p, dl, dd, ul) { margin: 0 }
.paper small { display: block; color: #444; font-size: 0.85em }
header { display: grid; gap: 0.8em }
h1 { font-size: 2em; line-height: 1.15 }
.paper h2 { margin-bottom: 0.5em; padding-bottom: 0.2em; border-bottom: 2px solid; font-size: 1.3em; break-after: avoid }
.paper h3 { font-size: 1.05em; break-after: avoid }
dl { display: flex; flex-wrap: wrap; gap: 0.4em 2em }
dt { color: #444; font-size: 0.85em; font-weight: 400 }
dd { font-weight: 600 }
ul { padding-inline-start: 1.2em }
.key { font-size: 0.9em }

.item { display: flex; gap: 0.3em 1em; align-items: start; padding-block: 0.3em; break-inside: avoid }
.item > div { flex: 1; min-width: 0 }
.entry + .entry, .reminder + .reminder { margin-top: 0.4em; padding-top: 0.7em; border-top: 1px solid #d5d5d5 }
.entry { break-inside: avoid }
.when { flex: none; width: 7.5em; font-weight: 700 }
.when small { font-weight: 400 }
.what { font-size: 1.1em }
.what::first-letter { text-transform: uppercase }
.paper .differ { margin-block: 0.3em; padding-inline-start: 0.6em; border-inline-start: 4px solid; font-size: 0.9em }
.earlier { margin-block: 0.4em; padding: 0.4em 0.8em; border: 1px dotted #555; border-radius: 5px }
.paper h4 { margin: 0; font-size: 0.9em; font-style: italic; break-after: avoid }

.mark {
  display: inline-flex;
  flex: none;
  gap: 0.25em;
  align-items: center;
  padding: 0.1em 0.6em;
  border: 1.5px dashed #555;
  border-radius: 5px;
  font-size: 0.85em;
}

.mark.sure { border: 2px solid; color: #0b5a35; font-weight: 700 }

@media screen {
  .paper {
    padding: clamp(1rem, 5vw, 3.25rem);
    border-radius: 4px;
    background: #fff;
    box-shadow: 0 1px 3px rgb(60 45 20 / 15%), 0 10px 30px rgb(60 45 20 / 10%);
  }
}

@media screen and (max-width: 36rem) {
  .item { flex-direction: column }
  .when { width: auto }
}

@media print {
  .paper { display: block; font-size: 11pt }
  .paper.large-print { font-size: 16pt }
  .paper > section { margin-top: 1.3em }
}
