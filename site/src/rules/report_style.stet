// The style of the downloaded tables. All of it goes in the file, even its comments.
import markup

// fitting.stet reckons with the body's max-width, the cells' padding, the indents of `td p`, and
// the sizes of the type in `small` and on paper. Change its numbers with those.
pub const style: Html = `
  <style>
    body { font: 16px/1.45 Charis SIL, Charter, Georgia, serif; color: #26201c; max-width: 48rem; margin: 3rem auto; padding: 0 1rem; overflow-wrap: anywhere }
    h2 { margin: 2rem 0 .5rem; break-after: avoid }
    /* A shadow at the edge shows that there's more to scroll to, until the white covers it. */
    .frame {
      overflow-x: auto;
      background: linear-gradient(#fff, #fff) right / 1rem 100% no-repeat local,
        linear-gradient(to left, #26201c59, #26201c00) right / 1rem 100% no-repeat scroll;
    }
    .frame + .frame { margin-top: 1rem }
    table { width: 100%; border-collapse: collapse; border-block: 2px solid; overflow-wrap: normal; break-inside: avoid }
    tr { break-inside: avoid }
    th, td { padding: .3em .5em; border-top: 1px solid #ddd5ca; text-align: start; vertical-align: baseline }
    table span { white-space: pre }
    /* A form that wraps hangs from its first line, and where there are several, each has a bullet. */
    td p { margin: 0; padding-inline-start: 1.4em; text-indent: -1.4em }
    td p:not(:only-of-type)::before { content: "•"; display: inline-block; width: .9em; text-indent: 0 }
    td p:not(:only-of-type) { padding-inline-start: 2.3em; text-indent: -2.3em }
    i { white-space: pre-wrap }
    small { font: 12px system-ui, sans-serif; color: #6d635a }
    .sentences { padding: 0; list-style: none }
    ol small { display: block; margin-bottom: .4rem }
    @media print {
      body { padding: 0 }
      .frame { overflow: visible; background: none }
      table { font-size: 13px }
    }
  </style>

  `
