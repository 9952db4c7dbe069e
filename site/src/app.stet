import ./views/plans { Plans }
import ./views/summary { Summary }

view Page() {
  <main class="page">
    <h1>"Old Tomb Plan Matched"</h1>
    <Summary/>
    <div class="workbench"><Plans/></div>
  </main>
}
