<style>
  body { font: 15px system-ui, sans-serif; max-width: 1000px; margin: 2em auto; padding: 0 1em; }
  section { border-top: 1px solid #ccc; margin-top: 1.5em; break-inside: avoid; }
  h2 { font-size: 1.15em; }
  .spoiled { color: #a40000; }
  ul { display: flex; flex-wrap: wrap; gap: 0.3em 1.2em; padding: 0; list-style: none; }
  li svg { width: 20px; height: 10px; margin-right: 0.4em; stroke-width: 3; }
  section > svg { width: 480px; max-width: 100%; font-size: 12px; }
  .title { font-weight: bold; }
  polyline { fill: none; stroke-width: 2; }
</style>
