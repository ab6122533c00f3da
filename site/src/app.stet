// Orders undated pits by their pottery, so that each style rises and fades just once.
import ./bench
import ./views/cabinet { Cabinet }
import ./views/pottery { Patterns }

view Page() {
  <div class="page">
    <Patterns/>
    <header>
      <hgroup>
        <h1>"Shuffling the Potsherds"</h1>
        <p>
          "A style catches on, has its day, and fades. Put the pits in order, and each column becomes a spindle."
        </p>
      </hgroup>
    </header>
    <main>
      <section class="work" aria-label={bench.study.title}><Cabinet/></section>
    </main>
  </div>
}
