// One numbered step of the pipeline, with a line on what came out of it.
pub view Stage(id: HtmlName, number: Int, title: Str, outcome: Str, children: view()) {
  <section id={id} tabindex="-1" class="stage" aria-label={title}>
    <header>
      <span class="stage-number" aria-hidden="true">"{number}"</span>
      <h2>{title}</h2>
      <p class="outcome">{outcome}</p>
    </header>
    <div class="stage-body">children()</div>
  </section>
}
