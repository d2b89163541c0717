// The guide to the console.
import widgets/dialog { Dialog }
import widgets/shortcuts
import ../state/commands
import ./dialog_title { DialogTitle }

pub view Help() {
  <Dialog aria-label="How it works" on.close={commands.show_help(false)}>
    <DialogTitle>"The night shift at Cape Tern"</DialogTitle>
    <p>
      "Five satellites keep taking pictures, and you have one dish. A picture that gets home adds "
      "its stars to your score. One that finds its recorder full is lost, and costs its stars."
    </p>
    <ul>
      <li>
        <b>"Give passes. "</b>
        "The autopilot stays with whichever satellite rose first. You can give the dish to another, "
        "in advance or halfway through, but it hears nothing while it turns."
      </li>
      <li>
        <b>"Plan handovers. "</b>
        "Hand over presses Give for you later, at a minute that you choose or when another satellite "
        "is empty. It lapses if either sets first. You can change or cancel it until it happens, and "
        "a Give doesn't cancel it."
      </li>
      <li>
        <b>"Reorder downloads. "</b>
        "Drag a file up its queue. A file frees no room until every 1 MB piece of it is on the ground."
      </li>
      <li>
        <b>"Watch the signal. "</b>
        "Pieces go missing near the horizon and in rain. The station requests them again, once a minute."
      </li>
      <li>
        <b>"Ask sooner. "</b>
        "Request now, in a file's panel, asks for its red pieces at once. The dish has to be serving "
        "its satellite, and the file must have nothing else left to send."
      </li>
      <li>
        <b>"Jam the dish "</b>
        "to see a satellite talk to nobody, and then see the hole get mended."
      </li>
    </ul>
    <p>"The forecast is exact until you give another order. Pause whenever you need to think."</p>
    <shortcuts.Sheet commands={commands.all}/>
    <footer>
      <button class="primary" on.click={commands.show_help(false)}>"Back to the dish"</button>
    </footer>
  </Dialog>
}
