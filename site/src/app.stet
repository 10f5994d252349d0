import widgets/tooltips
import ./desk
import ./outline_view { OutlinePanel }

view Page() {
  <div class="page">
    <header class="sky">
      <p class="brand">"Work in Evening Pieces"</p>
      <h1>{desk.project.title}</h1>
    </header>
    <main class="board"><OutlinePanel/></main>
    <tooltips.Tooltips/>
  </div>
}
