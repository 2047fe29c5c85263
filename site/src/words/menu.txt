acorn acre air alder almond aloe ant antler aphid apple ash aspen aster bark beach beak bean beast
bee beet beetle berry bird boar bread breeze briar bud carrot cedar cereal cherry cicada cider
cloud clover coast cone corn crab crane crest crust daisy dale date dawn deer den dew dine dinner
dove dream eagle ear earth earwig east eats eel egret elder elm feast fen fern field fir flea float
flora foal forest frost gale garden glade gnat goat goose gorse grain grape grass green grub hare
heat heath hedge hen herb heron hill honey hornet horse ice insect iris island ivy lair lake lane
larch lark larva lea leaf leech lemon lilac lime linnet loam locust loon maple mare marsh meadow
meal melon midge mint mist mite mole moon moor morsel moss moth mouse nature nectar nest nettle
newt north nut oak oat oats ocean olive onion orange orchid ore oriole otter owl pea peach peanut
pear peas peat perch petal pine plant pod pollen pond rain raisin raven reed rice ridge rise river
roam robin roost root rose rye sage sail sand sap sea seal season seed seeds sheep shell shine
shoot shore silt sleet sloe slope snail soar soil sorrel south spider spore spring sprout star stem
stoat stone stork storm straw stream sun sunset swift tail tare tea teal tender tern thorn
tide timber toad toast toe trail treat tree trout vine vole walnut wasp water west wheat wind
winter worm wren
