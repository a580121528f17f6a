// What's in a parcel, and where it has been.
import ../art/flower { Portrait }
import ../art/stamp { Stamps }
import ../rules/forms { flower_name }
import ../rules/herbarium { Herbarium }
import ../rules/parcel { Parcel }
import ./passport { Genes }

pub view Postcard(sent: Parcel, collection: Herbarium) {
  <div class="postcard">
    <Portrait genome={sent.genome}/>
    <div class="message">
      <p class="eyebrow">"{sent.kind.name} from {sent.sender().name()}"</p>
      <h3>{flower_name(sent.genome)}</h3>
      <Genes genome={sent.genome} collection={collection}/>
    </div>
    <Stamps route={sent.route}/>
  </div>
}
