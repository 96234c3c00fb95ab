// The scene, in layers.
import ./farm_picture { FarmPicture, Sheen }
import ./field
import ./meadow { Meadow }
import ./sky_picture { CloudParts, CloudsAbove, CloudsBelow }

pub view Stage() {
  <div class="stage">
    <Meadow/>
    <CloudsBelow/>
    <svg id="field" viewBox="0 0 {field.width} {field.height}" role="img" aria-label="The field">
      <defs><Sheen/><CloudParts/></defs>
      <FarmPicture/>
    </svg>
    <CloudsAbove/>
  </div>
}
