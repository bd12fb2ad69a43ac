// The story as it stands, with a line for each tuft.
import ./salon
import ./tale { Sentence }

pub view Ramble() {
  <ol class="ramble">
    for sentence in salon.sentences { <li><Line sentence={sentence}/></li> }
  </ol>
}

view Line(sentence: Sentence) {
  <div class="line-of-story dye-{sentence.wording.slant.dye.name}">
    <span class="puff">"{sentence.at + 1}"</span>
    <Words sentence={sentence}/>
  </div>
}

pub view Words(sentence: Sentence) {
  <span class="words"><span class="lead">{sentence.lead()}</span>"{sentence.wording.words}."</span>
}
