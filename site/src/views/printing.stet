// Makes a page for each guest, to print or to download.
import browser
import codec
import icons { Icon }
import widgets/dialog
import ../draw/pen { new_canvas }
import ../draw/printout
import ../draw/stencils { stencil_of }
import ../draw/textures { Textures }
import ../guests
import ../rules/seat { Seat }
import ../rules/sheet { Sheet }
import ../rules/wording { area_of }
import ../studio

var is_open = false

pub fn open_dialog() {
  studio.finish_mark()
  @is_open = true
}

// `picture` is none if the browser had no room to make one.
data PrintedPage { picture: File?, warnings: List<Text> }

// A design with no name in it is the same for everyone, and is printed once.
live names: List<Text> = if studio.design.has_name() and not guests.names.is_empty() {
  guests.names
} else {
  [""]
}

fn title_for(name: Str) -> Text {
  if name.is_empty() or not studio.design.has_name() { "Your peacock" } else { "{name}’s peacock" }
}

fn paint_page(canvas: HTMLCanvasElement, sheet: Sheet, name: Str) {
  var textures = Textures()
  textures.update(sheet, studio.design.backdrops)
  printout.paint_page(canvas, sheet.setup, textures, title_for(name))
}

fn page_for(name: Str) -> PrintedPage {
  sheet = studio.design.sheet(stencil_of(name))
  canvas = new_canvas(1, 1)
  paint_page(canvas, sheet, name)
  warnings = Seat.all.filter_map(seat => warning_for(sheet, seat))
  PrintedPage { picture: png_of(canvas, "{title_for(name)}.png"), warnings }
}

// A data address is made at once, where a blob would wait until the browser is idle.
fn png_of(canvas: HTMLCanvasElement, file_name: Str) -> File? {
  address = try canvas.to_data_url("image/png").as_text()
  bytes = try codec.from_base64(try address.strip_prefix("data:image/png;base64,"))
  Files.from_bytes(file_name, "image/png", bytes)
}

// One guest's name may run into the other picture where another's doesn't.
fn warning_for(sheet: Sheet, seat: Seat) -> Text? {
  covered = sheet.covered(seat)
  if covered.faces.is_empty() { return none }
  "{area_of(covered)} of the {seat.name} picture is under the {seat.other().name} one."
}

pub view Printing() {
  if @is_open { <PrintDialog/> } else { <PageForBrowserMenu/> }
}

view PrintDialog() {
  var pages: List<PrintedPage> = []

  live is_ready = @pages.size == @names.size

  // There's a frame between one sheet and the next, so that the dialog can be closed meanwhile.
  task prepare {
    restart on studio.design, @names

    @pages = []
    for name in copy @names {
      _ = await Window.next_frame()
      @pages.push(page_for(name))
    }
  }

  <dialog.Dialog class="printing" aria-label="Print and fold" on.close={@is_open = false}>
    <header>
      <hgroup>
        <h2>"Print and fold"</h2>
        <p role="status">
          if @is_ready {
            "{@names.size.with_noun("sheet", "sheets")} for A4 or Letter paper"
          } else {
            "Preparing sheet {@pages.size + 1} of {@names.size}…"
          }
        </p>
      </hgroup>
      <button class="ghost" on.click={@is_open = false}>"Close"</button>
      <button class="primary" disabled={not @is_ready} on.click={Window.print()}>
        <Icon name={icons.printer}/>
        "Print now"
      </button>
    </header>
    <div class="printed-pages">
      for i, name in @names key i {
        <PageCard title={title_for(name)} page={@pages.get(i)}/>
      }
    </div>
  </dialog.Dialog>
}

view PageCard(title: Str, page: PrintedPage?) {
  <figure>
    <div class="leaf">
      if page?.picture is some(picture) { <img file={picture} alt="The sheet for {title}"/> }
    </div>
    <figcaption>
      <strong>{title}</strong>
      if page is some(made) {
        if made.picture is some(picture) {
          <button
            class="ghost small"
            aria-label="Download {title}"
            on.click={Files.download(picture)}
          >
            <Icon name={icons.download}/>
            "PNG"
          </button>
        } else {
          <p class="danger">"The browser couldn’t make this sheet."</p>
        }
        for warning in made.warnings { <p class="warning">{warning}</p> }
      }
    </figcaption>
  </figure>
}

// Printing from the browser's own menu gives the sheet that's on the screen.
view PageForBrowserMenu() {
  fn watch(canvas: HTMLCanvasElement) {
    window.on_beforeprint(_ => paint_page(canvas, studio.settled_sheet.value, guests.shown))
  }

  <canvas
    class="paper-only"
    role="img"
    aria-label="The sheet to fold"
    on.mount={watch(element)}
  ></canvas>
}
