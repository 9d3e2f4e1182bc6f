<style>
  body { font: 16px/1.45 Charis SIL, Charter, Georgia, serif; color: #26201c; max-width: 48rem; margin: 3rem auto; padding: 0 1rem }
  section { break-inside: avoid }
  h2 { margin: 2rem 0 .5rem }
  table { width: 100%; table-layout: fixed; border-collapse: collapse; border-block: 2px solid }
  th, td { padding: .3rem .5rem; border-top: 1px solid #ddd5ca; text-align: start; vertical-align: baseline }
  i { white-space: pre-wrap; overflow-wrap: anywhere }
  small { font: 12px system-ui, sans-serif; color: #6d635a }
  .sentences { padding: 0; list-style: none }
  ol small { display: block; margin-bottom: .4rem }
</style>
