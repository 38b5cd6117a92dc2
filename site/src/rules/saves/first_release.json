{"seed":2,"orders":{"all":[{"job":{"id":30,"client":"band","format":"flyer","design":{"pattern":"snakes","variation":89},"colors":[{"red":40,"green":70,"blue":148},{"red":255,"green":63,"blue":150},{"red":255,"green":255,"blue":255}],"tolerance":80,"fee":31,"offered_on":3,"due_on":6},"stage":"accepted"},{"job":{"id":31,"client":"hypnotist","format":"flyer","design":{"pattern":"snakes","variation":873},"colors":[{"red":62,"green":52,"blue":163},{"red":255,"green":66,"blue":181},{"red":3,"green":134,"blue":192},{"red":255,"green":255,"blue":255}],"tolerance":90,"fee":39,"offered_on":3,"due_on":6},"stage":"offered"},{"job":{"id":40,"client":"hypnotist","format":"flyer","design":{"pattern":"sunflower","variation":549},"colors":[{"red":10,"green":68,"blue":141},{"red":13,"green":126,"blue":221},{"red":15,"green":158,"blue":49}],"tolerance":90,"fee":37,"offered_on":4,"due_on":7},"stage":"on_sheet"},{"job":{"id":41,"client":"roller_rink","format":"banner","design":{"pattern":"snakes","variation":47},"colors":[{"red":255,"green":81,"blue":14},{"red":132,"green":95,"blue":40},{"red":126,"green":216,"blue":46},{"red":255,"green":61,"blue":191}],"tolerance":110,"fee":58,"offered_on":4,"due_on":6},"stage":"offered"},{"job":{"id":42,"client":"launderette","format":"flyer","design":{"pattern":"ripple","variation":292},"colors":[{"red":48,"green":74,"blue":143},{"red":13,"green":152,"blue":212},{"red":255,"green":255,"blue":255},{"red":240,"green":73,"blue":160}],"tolerance":120,"fee":25,"offered_on":4,"due_on":5},"stage":"offered"},{"job":{"id":43,"client":"sweet_shop","format":"flyer","design":{"pattern":"blaze","variation":216},"colors":[{"red":69,"green":148,"blue":44},{"red":255,"green":243,"blue":46},{"red":255,"green":255,"blue":255},{"red":44,"green":132,"blue":232}],"tolerance":100,"fee":28,"offered_on":4,"due_on":7},"stage":"offered"}]},"shelf":{"owned":["yellow","pink","blue","aqua"],"chosen":["blue","yellow"]},"press":{"drums":["blue"]},"books":{"cash":149,"runs":[{"day":1,"posters":3,"takings":214,"bill":{"sheets":1,"passes":3,"washes":3}},{"day":2,"posters":4,"takings":163,"bill":{"sheets":1,"passes":3,"washes":3}}],"invested":90},"day":4,"stars":8,"wall":[{"job":{"id":10,"client":"hypnotist","format":"banner","design":{"pattern":"whirlpool","variation":0},"colors":[{"red":250,"green":214,"blue":44},{"red":16,"green":128,"blue":64},{"red":40,"green":160,"blue":232}],"tolerance":90,"fee":60,"offered_on":1,"due_on":3},"inks":["blue","yellow","pink"],"matches":[{"wanted":{"red":250,"green":214,"blue":44},"printed":{"inks":["yellow"],"color":{"red":255,"green":226,"blue":20}}},{"wanted":{"red":16,"green":128,"blue":64},"printed":{"inks":["blue","yellow"],"color":{"red":58,"green":148,"blue":18}}},{"wanted":{"red":40,"green":160,"blue":232},"printed":{"inks":["blue"],"color":{"red":20,"green":150,"blue":224}}}]},{"job":{"id":11,"client":"snail_club","format":"flyer","design":{"pattern":"nautilus","variation":1},"colors":[{"red":92,"green":168,"blue":24},{"red":255,"green":255,"blue":255}],"tolerance":100,"fee":36,"offered_on":1,"due_on":3},"inks":["blue","yellow","pink"],"matches":[{"wanted":{"red":92,"green":168,"blue":24},"printed":{"inks":["blue","yellow"],"color":{"red":58,"green":148,"blue":18}}},{"wanted":{"red":255,"green":255,"blue":255},"printed":{"inks":[],"color":{"red":255,"green":255,"blue":255}}}]},{"job":{"id":12,"client":"sweet_shop","format":"broadsheet","design":{"pattern":"sunflower","variation":2},"colors":[{"red":255,"green":110,"blue":190},{"red":255,"green":232,"blue":70},{"red":244,"green":64,"blue":44},{"red":255,"green":255,"blue":255}],"tolerance":100,"fee":95,"offered_on":1,"due_on":3},"inks":["blue","yellow","pink"],"matches":[{"wanted":{"red":255,"green":110,"blue":190},"printed":{"inks":["pink"],"color":{"red":255,"green":84,"blue":168}}},{"wanted":{"red":255,"green":232,"blue":70},"printed":{"inks":["yellow"],"color":{"red":255,"green":226,"blue":20}}},{"wanted":{"red":244,"green":64,"blue":44},"printed":{"inks":["yellow","pink"],"color":{"red":255,"green":76,"blue":38}}},{"wanted":{"red":255,"green":255,"blue":255},"printed":{"inks":[],"color":{"red":255,"green":255,"blue":255}}}]},{"job":{"id":20,"client":"snail_club","format":"banner","design":{"pattern":"ripple","variation":365},"colors":[{"red":254,"green":96,"blue":28},{"red":238,"green":69,"blue":162},{"red":245,"green":253,"blue":7},{"red":255,"green":255,"blue":255}],"tolerance":100,"fee":47,"offered_on":2,"due_on":5},"inks":["yellow","pink","blue"],"matches":[{"wanted":{"red":254,"green":96,"blue":28},"printed":{"inks":["yellow","pink"],"color":{"red":255,"green":76,"blue":38}}},{"wanted":{"red":238,"green":69,"blue":162},"printed":{"inks":["pink"],"color":{"red":255,"green":84,"blue":168}}},{"wanted":{"red":245,"green":253,"blue":7},"printed":{"inks":["yellow"],"color":{"red":255,"green":226,"blue":20}}},{"wanted":{"red":255,"green":255,"blue":255},"printed":{"inks":[],"color":{"red":255,"green":255,"blue":255}}}]},{"job":{"id":21,"client":"launderette","format":"banner","design":{"pattern":"tunnel","variation":782},"colors":[{"red":255,"green":50,"blue":31},{"red":255,"green":255,"blue":255},{"red":243,"green":197,"blue":1}],"tolerance":120,"fee":42,"offered_on":2,"due_on":3},"inks":["yellow","pink","blue"],"matches":[{"wanted":{"red":255,"green":50,"blue":31},"printed":{"inks":["yellow","pink"],"color":{"red":255,"green":76,"blue":38}}},{"wanted":{"red":255,"green":255,"blue":255},"printed":{"inks":[],"color":{"red":255,"green":255,"blue":255}}},{"wanted":{"red":243,"green":197,"blue":1},"printed":{"inks":["yellow"],"color":{"red":255,"green":226,"blue":20}}}]},{"job":{"id":22,"client":"roller_rink","format":"flyer","design":{"pattern":"bloom","variation":435},"colors":[{"red":235,"green":105,"blue":20},{"red":252,"green":62,"blue":139},{"red":255,"green":230,"blue":21},{"red":255,"green":255,"blue":255}],"tolerance":110,"fee":27,"offered_on":2,"due_on":5},"inks":["yellow","pink","blue"],"matches":[{"wanted":{"red":235,"green":105,"blue":20},"printed":{"inks":["yellow","pink"],"color":{"red":255,"green":76,"blue":38}}},{"wanted":{"red":252,"green":62,"blue":139},"printed":{"inks":["pink"],"color":{"red":255,"green":84,"blue":168}}},{"wanted":{"red":255,"green":230,"blue":21},"printed":{"inks":["yellow"],"color":{"red":255,"green":226,"blue":20}}},{"wanted":{"red":255,"green":255,"blue":255},"printed":{"inks":[],"color":{"red":255,"green":255,"blue":255}}}]},{"job":{"id":23,"client":"sweet_shop","format":"banner","design":{"pattern":"nautilus","variation":599},"colors":[{"red":40,"green":52,"blue":173},{"red":255,"green":255,"blue":255},{"red":240,"green":107,"blue":153},{"red":0,"green":130,"blue":207}],"tolerance":100,"fee":47,"offered_on":2,"due_on":3},"inks":["yellow","pink","blue"],"matches":[{"wanted":{"red":40,"green":52,"blue":173},"printed":{"inks":["pink","blue"],"color":{"red":20,"green":66,"blue":160}}},{"wanted":{"red":255,"green":255,"blue":255},"printed":{"inks":[],"color":{"red":255,"green":255,"blue":255}}},{"wanted":{"red":240,"green":107,"blue":153},"printed":{"inks":["pink"],"color":{"red":255,"green":84,"blue":168}}},{"wanted":{"red":0,"green":130,"blue":207},"printed":{"inks":["blue"],"color":{"red":20,"green":150,"blue":224}}}]}]}
