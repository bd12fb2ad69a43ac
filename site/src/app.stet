import ./ramble { Ramble }
import ./salon
import ./scene { Scene }

view Page() {
  <div class="salon">
    <header class="masthead">
      <h1>"Clip the Shaggy Dog"</h1>
    </header>
    <main>
      <div class="stage"><Scene/></div>
      <section class="sheet" aria-label="The story">
        <header><h2>{salon.customer.title}</h2></header>
        <Ramble/>
      </section>
    </main>
  </div>
}
