<style>
  body { font: 16px/1.4 system-ui, sans-serif; max-width: 70rem; margin: 2rem auto; padding: 0 1rem }
  .legend span { display: inline-block; margin-right: 1.5em }
  .legend svg { width: 0.8em }
  li { border-top: 1px solid #ccc; padding-bottom: 1rem; break-inside: avoid }
  li::marker { font-weight: bold }
  .map, img { border: 1px solid #999; vertical-align: top }
  .map { width: 18%; margin-right: 2% }
  .map rect { fill: #fdeacc; stroke: #f09600; stroke-width: 3px; vector-effect: non-scaling-stroke }
  img { min-width: 35%; max-width: 75%; max-height: 90vh; object-fit: contain }
</style>
