import widgets/tooltips
import ./crew { CrewPanel }
import ./desk
import ./outline_view { OutlinePanel }

view Page() {
  <div class="page">
    <header class="sky">
      <p class="brand">"Work in Evening Pieces"</p>
      <h1>{desk.project.title}</h1>
    </header>
    <main><div class="board"><OutlinePanel/><CrewPanel/></div></main>
    <tooltips.Tooltips/>
  </div>
}
