// The scene, in layers.
import ./farm_picture { FarmPicture, Sheen }
import ./field
import ./meadow { Meadow }

pub view Stage() {
  <div class="stage">
    <Meadow/>
    <svg id="field" viewBox="0 0 {field.width} {field.height}" role="img" aria-label="The field">
      <defs><Sheen/></defs>
      <FarmPicture/>
    </svg>
  </div>
}
