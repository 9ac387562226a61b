import ./canvases { FanCanvas }

pub view SheetPanel() {
  <section class="panel flat" aria-label="The flat sheet">
    <header><h2>"The flat sheet"</h2></header>
    <FanCanvas subject={:flat} aria-label="The flat sheet, with its fold lines"/>
  </section>
}
